// The two tables on a supply's screen.
import calls
import fields
import locale
import extra/data_table
import widgets/dialog
import ../../src/amendments { StrikeQuestion }
import ../../src/history { Undoable }
import ../../src/replay { Wait }
import ../../src/story { Entry, Story }
import ../../src/undo
import ./stopping
import ./strike_question { StrikeDialog }

pub view HistoryTable(shown: Story) {
  live columns = [
    data_table.column("what", "What happened"),
    data_table.column("who", "Who"),
    data_table.column("mark.at", "When"),
    data_table.column("unreplaced", "Not yet replaced"),
    data_table.actions_column("Actions", width: 176),
  ]
  live table = data_table.table(shown.entries, entry => "{entry.mark.number}", @columns)
  var asking: (Entry, StrikeQuestion)? = none

  fn ask_to_strike(take entry: Entry) {
    question = await Server.amendments.strike_question(shown.supply.id, entry.mark)
    @asking = (entry, question)
  }

  <data_table.Table table={@table} label="Everything that has happened">
    view cell(entry, field) {
      match field {
        "what" => <WhatHappened entry={entry}/>
        "actions" => {
          if shown.undoable is some(step) and step.mark == entry.mark {
            <UndoButton entry={entry} step={step}/>
          }
          if shown.may_amend and entry.is_report and entry.struck is none {
            <button
              class="small ghost"
              aria-label="Strike out step {entry.mark.number}: {entry.what}"
              on.click={await ask_to_strike(entry)}
            >
              "Strike out"
            </button>
          }
        }
        else => "{@table.cell_text(entry, field)}"
      }
    }
  </data_table.Table>
  <data_table.Footer table={@table}/>
  if @asking is some((entry, question)) {
    <StrikeDialog id={shown.supply.id} entry={entry} question={question} on.close={@asking = none}/>
  }
}

view WhatHappened(entry: Entry) {
  if entry.struck is some(struck) {
    <div class="struck">
      <del>{entry.what}</del>
      <small class="muted">"Struck out by {struck.who}, {locale.date_time(struck.at)}"</small>
    </div>
  } else {
    {entry.what}
  }
}

view UndoButton(entry: Entry, step: Undoable) {
  live decision = calls.deciding_on(step)

  fn take_back() {
    detail = "It will be taken out of the history, as if {entry.who} had never pressed the button."
    if await dialog.confirm(
      "Undo “{entry.what}”?",
      detail: detail,
      accept: "Undo it",
      is_destructive: true,
    ) {
      await Server.undo.take_back(@decision.seen)
      stopping.note_undone([step])
    }
  }

  <button class="small" aria-label="Undo the latest step" on.click={await take_back()}>
    "Undo"
  </button>
}

data WaitRow { number: Int, wait: Wait }

WaitRow is fields.Fields

pub view WaitTable(waits: List<Wait>) {
  live rows =
    List.filled_by(waits.size, number => WaitRow { number, wait: waits[number] }).reversed()
  live columns = [
    data_table.column("wait.began", "From"),
    data_table.column("wait.ended", "Until"),
    data_table.column("wait.ran_bare", "Shelf"),
    data_table.column("wait.packs", "Most packs not yet replaced"),
  ]
  live table = data_table.table(@rows, row => "{row.number}", @columns)

  <data_table.Table table={@table} label="Every wait" empty="Nothing has had to be replaced yet.">
    view cell(row, field) {
      match field {
        "wait.ended" if row.wait.ended is none => "Still waiting"
        "wait.ran_bare" => if row.wait.ran_bare {
          <span class="badge danger">"Ran bare"</span>
        } else {
          "Lasted"
        }
        else => "{@table.cell_text(row, field)}"
      }
    }
  </data_table.Table>
  <data_table.Footer table={@table}/>
}
