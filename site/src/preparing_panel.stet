// What the overview says while an estate is being prepared.
import icons { Icon }
import locale
import router
import time
import widgets/dialog
import ../../src/estates { Overview }
import ../../src/heirs { ListedHeir }
import ../../src/stages
import ./heir_list { who_is_emailed }
import ./layout { Field }

pub view PreparingPanel(estate: Overview) {
  if estate.allowed.has(:prepare) {
    <h2>
      if estate.round == 0 { "Get the estate ready" } else { "Wishes are paused" }
    </h2>
    <ul class="needs">
      <Need is_met={estate.to_divide > 0}>
        <a href="/estates/{estate.id}/belongings">"List the belongings"</a>
        <small>"{estate.to_divide} to divide, and {estate.willed} named in the will"</small>
      </Need>
      <Need is_met={estate.heir_count >= 2}>
        "Add two heirs or more"
        <small>"{estate.heir_count.with_noun("heir", "heirs")} so far"</small>
      </Need>
    </ul>
    <OpenForm estate={estate}/>
  } else if estate.round == 0 {
    <h2>"{estate.executor_name} is still listing the belongings"</h2>
    <p>
      "There's nothing to do yet. If something is missing from the list, now is the time to say so."
    </p>
    <div class="row">
      <a class="button" href="/estates/{estate.id}/belongings">"See the list so far"</a>
    </div>
  } else {
    <h2>"Wishes are paused"</h2>
    <p>
      "{estate.executor_name} is correcting the lists. Your points are kept, and you'll be asked to look them over again."
    </p>
  }
}

view Need(is_met: Bool, children: view()) {
  <li>
    if is_met {
      <Icon name={icons.circle_check} class="success"/>
    } else {
      <Icon name={icons.circle_dashed} class="muted"/>
    }
    <div>children()</div>
  </li>
}

// The date that the heirs already have, if that's over a week off, or else an evening in two weeks.
fn suggested_due(promised: Moment?, now: Moment) -> Moment? {
  if promised is some(due) and due > now + 168h { return due }
  locale.moment_at(try locale.local_date(now + 336h), time.TimeOfDay {
    hour: 18,
    minute: 0,
    second: 0,
    ms: 0,
  })
}

view OpenForm(estate: Overview) {
  var now = Clock.now()

  // allow(unchecked-edit): The date is only a suggestion, and replaces nothing that was saved.
  <form on.submit={await Server.stages.open(estate.id, form)}>
    <p class="muted">
      "Opening wishes locks both lists, and emails each heir. You can divide as soon as every heir has finished, or else after the due date. That date can be put off later, but never brought forward."
    </p>
    if estate.paused_due is some(due) {
      <p class="muted">"The heirs were given until {locale.date_time(due)}."</p>
    }
    <div class="row due">
      <Field
        label="Wishes are due by"
        name="due"
        type="datetime-local"
        value={suggested_due(estate.paused_due, @now)}
        required
      />
      <button class="primary" disabled={estate.to_divide == 0 or estate.heir_count < 2}>
        "Open wishes"
      </button>
    </div>
  </form>
}

pub view DeleteButton(estate: Overview, heirs: List<ListedHeir>) {
  fn delete() {
    detail = "Its belongings, its heirs and any points that they've saved will be erased for good.{who_is_emailed(heirs)}"
    if await dialog.confirm(
      "Delete {estate.details.name}?",
      detail: detail,
      accept: "Delete",
      is_destructive: true,
    ) {
      await Server.estates.delete(estate.id)
      router.replace("/")
    }
  }

  <div class="row">
    <button class="link" on.click={await delete()}>"Delete this estate"</button>
  </div>
}
