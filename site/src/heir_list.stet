// The heirs, whom the executor can add and remove.
import avatar { Avatar }
import icons { Icon }
import locale
import widgets/dialog
import ../../src/estates { Overview }
import ../../src/heirs { ListedHeir }
import ./layout { Field }

pub view HeirList(estate: Overview, heirs: List<ListedHeir>) {
  <div class="card stack">
    <h2>"Heirs"</h2>
    if heirs.is_empty() {
      <p class="muted">
        "Add everyone who shares in the belongings. If you're an heir, add yourself too."
      </p>
    } else {
      <ul class="list">
        for heir in heirs { <HeirRow estate={estate} heir={heir}/> }
      </ul>
    }
    if estate.allowed.has(:prepare) { <NewHeirForm estate_id={estate.id}/> }
  </div>
}

view HeirRow(estate: Overview, heir: ListedHeir) {
  fn remove() {
    detail = "They'll no longer see this estate, and any points that they've saved will be erased.{who_is_emailed([heir])}"
    if await dialog.confirm(
      "Remove {heir.name}?",
      detail: detail,
      accept: "Remove",
      is_destructive: true,
    ) {
      await Server.heirs.remove(estate.id, heir.id)
    }
  }

  <li>
    <Avatar name={heir.name}/>
    <div>
      <span class="heir-name">
        {heir.name} if heir.is_you { " (you)" }
      </span>
      if heir.address is some(address) { <small>{address}</small> }
      if heir.has_never_opened { <span class="status warning">"Hasn't opened it yet"</span> }
    </div>
    if estate.stage is :wishing(_) and not heir.has_never_opened {
      <span class="status" class.success={heir.has_finished}>
        if heir.has_finished { "Finished" } else { "Not yet" }
      </span>
    }
    if estate.allowed.has(:prepare) {
      <button class="ghost icon" aria-label="Remove {heir.name}" on.click={await remove()}>
        <Icon name={icons.x}/>
      </button>
    }
  </li>
}

// What a confirmation adds when these heirs are about to lose their place.
pub fn who_is_emailed(heirs: [ListedHeir]) -> Text {
  names = heirs.filter(heir => heir.is_invited).map(heir => copy heir.name)
  if names.is_empty() { return "" }
  " {locale.list(names)} will be emailed, with your name and address."
}

view NewHeirForm(estate_id: Text) {
  <form
    on.submit={
      await Server.heirs.add(estate_id, form)
      form.reset()
    }
  >
    <Field label="Name" name="name" required autocomplete="off"/>
    <Field label="Email" name="email" type="email" required autocomplete="off"/>
    <button>"Add heir"</button>
  </form>
}
