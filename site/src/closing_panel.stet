// The executor's button that divides the estate, and what it's waiting for.
import calls
import locale
import router
import widgets/dialog
import ../../src/closing { Readiness }
import ../../src/heirs { ListedHeir }

// The children are the buttons that go beside it.
pub view ClosingPanel(
  estate_id: Text,
  heirs: List<ListedHeir>,
  readiness: Readiness,
  children: view(),
) {
  live decision = calls.deciding_on(readiness)
  live unfinished = locale.list(readiness.unfinished)
  live may_close = readiness.unfinished.is_empty() or readiness.is_overdue

  fn close() {
    warning = if readiness.unfinished.is_empty() { "" } else { "Not finished: {@unfinished}. " }
    detail = "{warning}{never_opened(heirs)}Points can't be changed afterward, and the division can't be undone."
    if await dialog.confirm("Divide the estate now?", detail: detail, accept: "Divide") {
      await Server.closing.close(estate_id, @decision.seen)
      router.push("/estates/{estate_id}/shares")
    }
  }

  <p class="readiness">
    if readiness.unfinished.is_empty() {
      "Everyone has finished, so you can divide the estate."
    } else if readiness.is_overdue {
      "The due date has passed, so you can divide without waiting for {@unfinished}. Any points that they've saved will count. With none, they count as wanting everything equally."
    } else {
      "Waiting for {@unfinished}. You can divide once everyone has finished, or after the due date."
    }
  </p>
  <div class="row">
    <button class.primary={@may_close} disabled={not @may_close} on.click={await close()}>
      "Close and divide"
    </button>
    children()
  </div>
}

// This isn't part of the Readiness, so an heir's first visit doesn't stop a closing.
fn never_opened(heirs: [ListedHeir]) -> Text {
  names = heirs.filter(heir => heir.has_never_opened).map(heir => copy heir.name)
  match names {
    [] => ""
    [name] => "{name} has never opened this estate, so check their address first. "
    else => "{locale.list(names)} have never opened this estate, so check their addresses first. "
  }
}
