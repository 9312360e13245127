// The forms that add a belonging and edit one.
import editing { Draft }
import text_search
import widgets/combobox
import widgets/dialog
import ../../share/kinds { Kind }
import ../../src/belongings { Belonging, Description }
import ./layout { Field }
import ./photo_buttons { RemovePhotoButton }

pub view NewBelongingForm(estate_id: Text, heir_names: List<Text>) {
  var draft = Draft<Description>.blank()

  <form
    class="card first-on-phone"
    edits={edit @draft}
    key={estate_id}
    on.submit={
      await Server.belongings.add(estate_id, form)
      form.reset()
      Window.focus("new-belonging")
    }
  >
    <h2>"Add a belonging"</h2>
    <Field
      label="What is it?"
      id="new-belonging"
      value={edit @draft.name}
      placeholder="Upright piano"
      required
    />
    <DescriptionFields description={edit @draft} heir_names={heir_names}/>
    <button class="primary">"Add to the list"</button>
  </form>
}

pub view BelongingEditor(item: Belonging, heir_names: List<Text>, on.close) {
  var draft = Draft.of(item.description)

  <dialog.Dialog aria-label="Edit a belonging" on.close={on.close()}>
    <form
      edits={edit @draft}
      key={item.id}
      on.submit={
        await Server.belongings.update(item.estate_id, item.id, form)
        on.close()
      }
    >
      <h2>"Edit a belonging"</h2>
      <Field label="Name" value={edit @draft.name} required/>
      <DescriptionFields description={edit @draft} heir_names={heir_names}/>
      <footer>
        if item.photo_id is not none { <RemovePhotoButton item={item}/> }
        <button type="button" on.click={on.close()}>"Cancel"</button>
        <button class="primary">"Save"</button>
      </footer>
    </form>
  </dialog.Dialog>
}

view DescriptionFields(edit description: Draft<Description>, heir_names: List<Text>) {
  live recipient = @description.bequest.recipient.text()

  <label>
    "Kind"
    <select value={edit @description.kind}>
      for kind in Kind.all { <option value={kind.name}>{kind.label}</option> }
    </select>
  </label>
  <label>
    "Its story or condition"
    <textarea value={edit @description.note} placeholder="Optional"></textarea>
  </label>
  <label>
    <input type="checkbox" checked={edit @description.bequest}/> "The will assigns this"
  </label>
  if @description.bequest.is_on() {
    <div>
      <label>
        "To whom?"
        <combobox.Combobox
          text={@recipient}
          options={heir_names.filter(name => text_search.contains(name, @recipient))}
          form-part={edit @description.bequest.recipient}
          on.input={editing.enter(edit @description.bequest.recipient, value)}
          on.pick={editing.enter(edit @description.bequest.recipient, value)}
        >
          view row(name) { {name} }
        </combobox.Combobox>
      </label>
    </div>
  }
}
