// The belongings, with those that the will assigns set apart.
import calls
import icons { Icon }
import uploads
import widgets/dialog
import ../../src/belongings { Belonging }
import ../../src/estates { Overview }
import ../../src/heirs
import ./belonging_forms { BelongingEditor, NewBelongingForm }
import ./estate_page { EstatePage }
import ./photo_buttons { ChoosePhotoButton }
import ./picture { Picture }

view BelongingsScreen(id: Text) at "/estates/{id}/belongings" in EstatePage {
  live estate = await Server.estates.overview(id)
  live items = await Server.belongings.list(id)
  live heirs = await Server.heirs.list(id)
  live names = @heirs.map(heir => copy heir.name)
  live to_divide = @items.filter(item => item.description.bequest is none)
  live willed = @items.filter(item => item.description.bequest is not none)

  <title>"Belongings · {@estate.details.name}"</title>
  <div class="with-aside">
    <div class="stack">
      <h2>"To be divided ({@to_divide.size})"</h2>
      if @to_divide.is_empty() {
        <p class="empty">
          "Nothing is listed yet. This is for things that only one person can hold."
        </p>
      }
      <ul class="belongings to-divide">
        for item in @to_divide {
          <BelongingCard estate={@estate} item={item} heir_names={@names}/>
        }
      </ul>
      if not @willed.is_empty() {
        <hgroup>
          <h2>"Named in the will ({@willed.size})"</h2>
          <p>"These go where the will says, and stay out of the division."</p>
        </hgroup>
        <ul class="belongings willed">
          for item in @willed {
            <BelongingCard estate={@estate} item={item} heir_names={@names}/>
          }
        </ul>
      }
    </div>
    if @estate.allowed.has(:prepare) { <NewBelongingForm estate_id={id} heir_names={@names}/> }
  </div>
}

view BelongingCard(estate: Overview, item: Belonging, heir_names: List<Text>) {
  <li class="card">
    if estate.allowed.has(:prepare) {
      <uploads.DropZone
        class="belonging"
        on.files={if value.first() is some(file) { photo_buttons.attach(file, estate.id, item.id) }}
      >
        <About item={item}/>
        <Buttons item={item} heir_names={heir_names}/>
      </uploads.DropZone>
      <uploads.UploadList group={item.id}/>
    } else {
      <div class="belonging"><About item={item}/></div>
    }
  </li>
}

view About(item: Belonging) {
  <Picture item={item}/>
  <div class="about">
    <h3>{item.label}</h3>
    <small class="muted">{item.description.kind.label}</small>
    if not item.description.note.is_blank() { <p class="written">{item.description.note}</p> }
    if item.description.bequest is some(bequest) {
      <p class="badge"><Icon name={icons.scroll_text}/>"Left to {bequest.recipient}"</p>
    }
  </div>
}

view Buttons(item: Belonging, heir_names: List<Text>) {
  live name = item.label
  live decision = calls.deciding_on(item)
  var is_editing = false

  fn remove() {
    if await dialog.confirm("Remove {@name}?", accept: "Remove", is_destructive: true) {
      await Server.belongings.remove(item.estate_id, @decision.seen)
    }
  }

  <div class="buttons">
    <ChoosePhotoButton item={item}/>
    <button class="ghost icon" aria-label="Edit {@name}" on.click={@is_editing = true}>
      <Icon name={icons.pencil}/>
    </button>
    <button class="ghost icon" aria-label="Remove {@name}" on.click={await remove()}>
      <Icon name={icons.trash_2}/>
    </button>
  </div>
  if @is_editing {
    <BelongingEditor item={item} heir_names={heir_names} on.close={@is_editing = false}/>
  }
}
