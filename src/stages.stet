// Opening wishes, giving the heirs more time, and pausing to correct the lists.
import calls { Seen }
import server/backend { Tx, User }
import ./access
import ./mail/stage_letters
import ./state { Estate, State }

// The least time that heirs are given, so that an executor can't close before they've had a chance.
const least_notice = 72h

// A due date can't be taken back, so this keeps a mistyped year from holding up the division.
const max_days_off = 180

// So that the record of corrections stays readable.
const max_pauses = 20

export mutation open(user: User, edit db: State, edit tx: Tx, estate_id: Text, due: Moment) {
  viewer = access.permit(db, user, estate_id, :prepare)
  if viewer.heirs(db).size < 2 { fail calls.invalid("Add at least two heirs first.") }
  if viewer.items_to_divide(db).is_empty() {
    fail calls.invalid("First list a belonging that the will doesn't assign.")
  }

  check_due(viewer.estate, due, tx.now)
  if due < tx.now + least_notice {
    fail calls.invalid("Give the heirs at least three days.", field: "due")
  }

  stage_letters.invite_heirs(edit db, edit tx, viewer)
  round = viewer.estate.round
  if round > 0 { db.reopenings.insert((estate_id, round), tx.now) }
  db.estates.put(estate_id, Estate { ..viewer.estate, stage: :wishing(due), round: round + 1 })
}

export mutation postpone(user: User, edit db: State, edit tx: Tx, estate_id: Text, due: Moment) {
  estate = access.permit(db, user, estate_id, :run_wishes).estate
  check_due(estate, due, tx.now)
  if due <= tx.now {
    fail calls.invalid("That date has already passed.", field: "due")
  }

  db.estates.put(estate_id, Estate { ..estate, stage: :wishing(due) })
}

// The round keeps a late request from pausing wishes that have been opened again since.
export mutation pause(user: User, edit db: State, estate_id: Text, round: Seen<Int>) {
  estate = access.permit(db, user, estate_id, :run_wishes).estate
  round.check_unchanged(estate.round)
  if estate.round > max_pauses {
    fail calls.invalid("An estate can be paused up to {max_pauses} times, and this one has been.")
  }

  db.estates.put(estate_id, Estate { ..estate, stage: :preparing, paused_due: promised(estate) })
}

// The latest due date that the heirs have been given, if any.
fn promised(estate: Estate) -> Moment? {
  if estate.stage is :wishing(due) { due } else { estate.paused_due }
}

fn check_due(estate: Estate, due: Moment, now: Moment) {
  if promised(estate) is some(earliest) and due < earliest {
    fail calls.invalid("The heirs were promised longer, so choose a later date.", field: "due")
  }

  if due > now + 24h * max_days_off and promised(estate) != due {
    fail calls.invalid("Choose a date no more than {max_days_off} days from now.", field: "due")
  }
}
