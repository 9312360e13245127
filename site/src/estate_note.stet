// The executor's note to the heirs, and the form that edits it along with the estate's name.
import editing { Draft }
import widgets/dialog
import ../../src/estates { Overview }
import ./layout { Field }

pub view EstateNote(estate: Overview) {
  live may_edit = estate.allowed.has(:describe)
  live has_note = not estate.details.note.is_blank()
  var is_editing = false

  if @has_note or @may_edit {
    <div class="card stack">
      <div class="row">
        <h2>"A note from the executor"</h2>
        if @may_edit {
          <button class="small end" aria-label="Edit name and note" on.click={@is_editing = true}>
            "Edit"
          </button>
        }
      </div>
      if @has_note {
        <p class="written">{estate.details.note}</p>
      } else {
        <p class="muted">
          "Tell the heirs what they should know, such as when they can see things in person."
        </p>
      }
    </div>
  }
  if @is_editing {
    <DetailsEditor estate={estate} on.close={@is_editing = false}/>
  }
}

view DetailsEditor(estate: Overview, on.close) {
  var draft = Draft.of(estate.details)

  <dialog.Dialog aria-label="Edit name and note" on.close={on.close()}>
    <form
      edits={edit @draft}
      key={estate.id}
      on.submit={
        await Server.estates.describe(estate.id, form)
        on.close()
      }
    >
      <h2>"Name and note"</h2>
      <Field label="Name of the estate" value={edit @draft.name} required/>
      <label>"Note to the heirs" <textarea value={edit @draft.note}></textarea></label>
      <footer>
        <button type="button" on.click={on.close()}>"Cancel"</button>
        <button class="primary">"Save"</button>
      </footer>
    </form>
  </dialog.Dialog>
}
