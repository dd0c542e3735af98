// The dialogs in which a buyer adds a supply or edits one.
import editing { Draft }
import text_search
import widgets/combobox
import widgets/dialog
import ../../src/state { Label }
import ../../src/supplies { Details, Listing }
import ./groups
import ./layout { Field }

pub view NewSupplyDialog(on.close) {
  var draft = Draft<Details>.blank()

  <dialog.Dialog aria-label="Add a supply" class="supply-form" on.close={on.close()}>
    <form
      edits={edit @draft}
      key={1}
      on.submit={
        _ = await Server.supplies.add(form)
        on.close()
      }
    >
      <hgroup>
        <h2>"Add a supply"</h2>
        <p>"Start with one pack in use, and its spares behind it."</p>
      </hgroup>
      <SupplyFields draft={edit @draft}/>
      <footer>
        <button type="button" on.click={on.close()}>"Cancel"</button>
        <button class="primary">"Add to the closet"</button>
      </footer>
    </form>
  </dialog.Dialog>
}

pub view EditSupplyDialog(supply: Listing, on.save, on.close) {
  var draft = Draft.of(supply.details)

  <dialog.Dialog aria-label="Edit the supply" class="supply-form" on.close={on.close()}>
    <form
      edits={edit @draft}
      key={supply.id}
      on.submit={
        await Server.supplies.update(supply.id, form)
        on.save()
        on.close()
      }
    >
      <hgroup>
        <h2>"Edit {supply.details.name}"</h2>
        <p>"If you keep more spares, the new ones go on the list to order."</p>
      </hgroup>
      <SupplyFields draft={edit @draft}/>
      <footer>
        <button type="button" on.click={on.close()}>"Cancel"</button>
        <button class="primary">"Save"</button>
      </footer>
    </form>
  </dialog.Dialog>
}

view SupplyFields(edit draft: Draft<Details>) {
  live others = Server.supplies.list()
  live known = (@others else []).map(supply => supply.details)

  <Field label="Name" value={edit @draft.name} placeholder="Printer paper" required autofocus/>
  <div class="field-pair">
    <Field label="One pack is" value={edit @draft.pack} placeholder="Ream of 500 sheets"/>
    <Field label="Spares to keep" type="number" value={edit @draft.spares} required/>
    <SuggestingField
      label="Kept in"
      text={edit @draft.place}
      used={@known.map(it => Text(it.place))}
    />
    <SuggestingField
      label="Bought from"
      text={edit @draft.supplier}
      used={@known.map(it => Text(it.supplier))}
    />
  </div>
  <Field
    label="Note for buyers"
    value={edit @draft.note}
    placeholder="Item number, price or account"
  />
}

// Offers what other supplies have, so that they end up in the same group.
view SuggestingField(label: Str, edit text: Draft<Label>, used: List<Text>) {
  live titles = groups.by_label(used, it => it).map(group => group.title)
  live options = @titles.filter(title => title != "" and text_search.contains(title, @text.text()))

  <div>
    <label>
      {label}
      <combobox.Combobox
        text={@text.text()}
        options={@options}
        form-part={edit @text}
        on.input={editing.enter(edit @text, value)}
        on.pick={editing.enter(edit @text, value)}
      >
        view row(option) { {option} }
      </combobox.Combobox>
    </label>
  </div>
}
