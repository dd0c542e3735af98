// What a buyer is asked before a report is struck out.
import locale
import widgets/dialog
import ../../src/amendments { StrikeQuestion }
import ../../src/story { Entry }
import ./refusals
import ./undoing

pub view StrikeDialog(id: Text, entry: Entry, question: StrikeQuestion, on.close) {
  fn strike() {
    step = await Server.amendments.strike(id, question.latest, entry.mark.number) catch refusal {
      refusals.warn_of(refusal)
      return await on.close()
    }

    undoing.note_and_offer("Struck out {entry.who}'s report.", [step])
    await on.close()
  }

  StrikeQuestion { before, after, .. } = question

  <dialog.AlertDialog aria-label="Strike out a report" on.close={on.close()}>
    <form on.submit={await strike()}>
      <hgroup>
        <h2>"Strike out “{entry.what}”?"</h2>
        <p>"Reported by {entry.who}, {locale.date_time(entry.mark.at)}"</p>
      </hgroup>
      <p>"This is for something that never happened. A real but unusual wait still counts."</p>
      <ul class="list">
        <Change label="Spares left" before={before.spares_left} after={after.spares_left}/>
        <Change label="Packs to order" before={before.to_order} after={after.to_order}/>
        <Change label="Spares advised" before={before.advised} after={after.advised}/>
      </ul>
      <footer>
        <button type="button" autofocus on.click={on.close()}>"Keep it"</button>
        <button class="danger">"Strike it out"</button>
      </footer>
    </form>
  </dialog.AlertDialog>
}

view Change(label: Str, before: Int, after: Int) {
  <li>
    <div>{label}</div>
    <strong>
      if before == after { "stays at {before}" } else { "from {before} to {after}" }
    </strong>
  </li>
}
