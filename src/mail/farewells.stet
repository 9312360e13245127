// The letter to an invited heir who is removed, or whose estate is deleted. Each follows an
// invitation that was counted, so the daily limit leaves these alone.
import json { Json }
import server/backend { Tx }
import server/jobs
import ../access { Viewer }
import ../account
import ../state { State }
import ./delivery { Message }

pub type Reason = removed | deleted

// The heir's row is gone by the time that this is sent, and the estate's may be too.
pub data Farewell {
  reason: Reason,
  heir_name: Text,
  heir_address: Text,
  estate_name: Text,
  executor_name: Text,
  executor_address: Text,
}

pub Farewell is Json { is_saved = true }

data Farewells {}

Farewells is jobs.Queue {
  name = "farewells"
  Value = Farewell
}

// Call this before the heirs' rows are removed.
pub fn tell(db: State, edit tx: Tx, executor: Viewer, heir_ids: [Text], reason: Reason) {
  for farewell in compose(db, executor, heir_ids, reason) {
    Farewells {}.add(edit tx, executor.estate.executor_id, farewell)
  }
}

// There's one for each of these heirs who has been invited.
pub fn compose(db: State, executor: Viewer, heir_ids: [Text], reason: Reason) -> List<Farewell> {
  heir_ids.filter_map(id => executor.invited_heir(db, id)).map(heir => Farewell {
    reason,
    heir_name: heir.name,
    heir_address: heir.address,
    estate_name: executor.estate.name,
    executor_name: account.name_of(db, executor.estate.executor_id),
    executor_address: executor.executor_address(db),
  })
}

pub fn send_queued() {
  delivery.send_queued(Farewells {}, farewell => farewell.message(), never_changes: true)
}

fn Farewell.message(self) -> Message {
  (subject, news) = match @reason {
    :removed => (
      "You've been removed as an heir",
      "{@executor_name} has removed you as an heir of {@estate_name}.",
    )
    :deleted => (
      "An estate has been deleted",
      "{@executor_name} has deleted {@estate_name}, in which you were an heir.",
    )
  }

  Message {
    name: @heir_name,
    address: @heir_address,
    subject,
    paragraphs: [
      "{news} Any points that you saved have been erased.",
      "If you didn't expect this, you can write to the executor at {@executor_address}",
    ],
  }
}
