// What the overview says while wishes are open.
import calls
import locale
import widgets/dialog
import ../../src/closing { Readiness }
import ../../src/estates { Overview }
import ../../src/heirs { ListedHeir }
import ../../src/stages
import ./closing_panel { ClosingPanel }
import ./layout { Field }

pub view WishingPanel(
  estate: Overview,
  heirs: List<ListedHeir>,
  readiness: Readiness,
  due: Moment,
) {
  live finished = heirs.count(heir => heir.has_finished)

  <hgroup>
    <h2>"{@finished} of {heirs.size} heirs finished"</h2>
    <p>
      "Wishes {if readiness.is_overdue { "were" } else { "are" }} due by {locale.date_time(due)}."
    </p>
  </hgroup>
  if heirs.first_where(heir => heir.is_you) is some(you) {
    <YourTurn estate_id={estate.id} you={you}/>
  }
  if estate.allowed.has(:run_wishes) {
    if estate.is_heir { <hr/> }
    <ClosingPanel estate_id={estate.id} heirs={heirs} readiness={readiness}>
      <ExecutorButtons estate={estate}/>
    </ClosingPanel>
  }
}

view YourTurn(estate_id: Text, you: ListedHeir) {
  <p>
    if you.has_finished {
      "Your list is finished. You can still change it until the estate is divided."
    } else {
      "You have 100 points to spread over the belongings. Nobody else will see them, not even the executor."
    }
  </p>
  <div class="row">
    <a class="button" class.primary={not you.has_finished} href="/estates/{estate_id}/wishes">
      if you.has_finished { "Review my points" } else { "Spread my points" }
    </a>
  </div>
}

view ExecutorButtons(estate: Overview) {
  live round = calls.deciding_on(estate.round)
  var is_postponing = false

  fn pause() {
    detail = "You can then correct the belongings and the heirs, and every heir will see what you changed. Points are kept, but each heir will have to save their list again."
    if await dialog.confirm("Pause wishes?", detail: detail, accept: "Pause") {
      await Server.stages.pause(estate.id, @round.seen)
    }
  }

  <button on.click={@is_postponing = true}>"Give more time"</button>
  <button on.click={await pause()}>"Pause to correct the lists"</button>
  if @is_postponing {
    <PostponeDialog estate_id={estate.id} on.close={@is_postponing = false}/>
  }
}

view PostponeDialog(estate_id: Text, on.close) {
  <dialog.Dialog aria-label="Give more time" on.close={on.close()}>
    <form
      on.submit={
        await Server.stages.postpone(estate_id, form)
        on.close()
      }
    >
      <h2>"Give the heirs more time"</h2>
      <Field label="New due date" name="due" type="datetime-local" required/>
      <footer>
        <button type="button" on.click={on.close()}>"Cancel"</button>
        <button class="primary">"Save"</button>
      </footer>
    </form>
  </dialog.Dialog>
}
