// One supply's shelf, advice, waits and history.
import icons { Icon }
import widgets/dialog
import widgets/tabs
import ../../share/charts { waits_drawn }
import ../../src/story { Story }
import ../../src/supplies { Listing }
import ./advice_views { AdviceLine, keep_buttons }
import ./correction_form { CorrectButton, Shown }
import ./layout { Shell }
import ./stock_views { ShelfPicture, StockBadges, dotted }
import ./stopping { watching }
import ./story_tables { HistoryTable, WaitTable }
import ./supply_form { EditSupplyDialog }
import ./wait_chart { ChartKey, WaitChart }

table Section | title: Str {
  history     | "History"
  waits       | "Waits"
}

view SupplyScreen(id: Text, edit section: Section = :history) at "/supplies/{id}" in Shell {
  live shown = await Server.story.of_supply(id)
  live details = @shown.supply.details
  var is_editing = false

  // An edit's answer doesn't name its step, so this goes by the latest. If the edit left the spares
  // alone, that may be someone else's change, which then no longer stops Keep. The form showed it.
  fn take_spares_change_as_own() {
    if @shown.undoable is some(step) and step.event is :spares_set(_) { stopping.note_made([step]) }
  }

  <title>{@details.name}</title>
  <header>
    <hgroup>
      <h1>{@details.name}</h1>
      <p>{dotted([@details.pack, @details.place, @details.supplier, @details.note])}</p>
    </hgroup>
    <button on.click={@is_editing = true}><Icon name={icons.pencil}/>"Edit"</button>
    <RetireButton supply={@shown.supply}/>
  </header>
  if @shown.supply.is_retired {
    <p class="alert warning">"This supply is retired, so staff don't see it."</p>
  }
  <div class="columns">
    <ShelfCard shown={@shown}/>
    <AdviceCard shown={@shown}/>
  </div>
  <tabs.Tabs
    id="story"
    aria-label="Records"
    items={Section.all}
    selected={@section}
    on.select={@section = value}
  >
    view label(tab) { {tab.title} }
  </tabs.Tabs>
  <tabs.Panel id="story">
    match @section {
      :history => <HistoryTable shown={@shown}/>
      :waits => <WaitTable waits={@shown.waits}/>
    }
  </tabs.Panel>
  if @is_editing {
    <EditSupplyDialog
      supply={@shown.supply}
      on.save={take_spares_change_as_own()}
      on.close={@is_editing = false}
    />
  }
}

view RetireButton(supply: Listing) {
  fn retire() {
    detail =
      "It leaves the closet and the list to order. Its history stays, and you can bring it back."
    if await dialog.confirm("Retire {supply.details.name}?", detail: detail, accept: "Retire it") {
      await Server.supplies.set_retired(supply.id, true)
    }
  }

  if supply.is_retired {
    <button on.click={await Server.supplies.set_retired(supply.id, false)}>"Bring back"</button>
  } else {
    <button class="ghost" on.click={await retire()}><Icon name={icons.archive}/>"Retire"</button>
  }
}

view ShelfCard(shown: Story) {
  <div class="card stack">
    <h2>"On the shelf"</h2>
    <ShelfPicture stock={shown.supply.stock}/>
    <StockBadges stock={shown.supply.stock}/>
    <ul class="list facts">
      <li><div>"Spares kept"</div><strong>"{shown.advice.kept}"</strong></li>
      <li><div>"Spares advised"</div><strong>"{shown.advice.advised}"</strong></li>
      <li><div>"Times found bare"</div><strong>"{shown.times_bare}"</strong></li>
    </ul>
    if shown.may_amend {
      Listing { id, details, stock, .. } = shown.supply
      <CorrectButton shelf={Shown { id, name: details.name, stock, latest: shown.latest }}/>
    }
  </div>
}

view AdviceCard(shown: Story) {
  live recent = waits_drawn(shown.waits)
  live latest = Map.of([shown.supply.id], id => (id, shown.latest))
  live watch = watching(keep_buttons([shown.advice]), @latest)

  <div class="card stack wide">
    <h2>"Recent waits for a delivery"</h2>
    <WaitChart waits={@recent} advice={shown.advice} has_dates={true}/>
    <ChartKey/>
    if not shown.supply.is_retired {
      <AdviceLine name={shown.supply.details.name} advice={shown.advice} watch={@watch}/>
    }
  </div>
}
