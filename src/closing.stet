// Closing wishes, which divides the estate.
import calls { Seen }
import server/backend { After, Now, Tx, User }
import ./access { Viewer }
import ./dividing { fair_division }
import ./mail/stage_letters
import ./state { Estate, State }

// What an executor weighs before closing. `unfinished` has heirs' names.
pub data Readiness { round: Int, unfinished: List<Text>, is_overdue: Bool }

fn Readiness.new(db: State, viewer: Viewer, now: Moment) -> Readiness {
  unfinished = viewer.heirs(db).filter(((id, _)) => not viewer.has_finished(db, id))
  Readiness {
    round: viewer.estate.round,
    unfinished: unfinished.map(((_, heir)) => Text(heir.name)),
    is_overdue: viewer.estate.stage is :wishing(due) and now >= due,
  }
}

export query readiness(user: User, db: State, now: Now, estate_id: Text) -> Readiness {
  Readiness(db, access.viewer(db, user, estate_id), now)
}

// A transaction can't draw random numbers, so the lots are seeded first.
export mutation close(_user: User, estate_id: Text, seen: Seen<Readiness>) -> After<Closing, ()> {
  After(Closing { estate_id, seen, seed: Random.below(1 << 62) })
}

pub data Closing { estate_id: Text, seen: Seen<Readiness>, seed: Int }

pub Closing is backend.Change {
  fn save(self, user: User, edit db: State, edit tx: Tx) {
    spec are_finished = every id: Text {
      not (old db).is_heir(@estate_id, id) or (old db).is_marked_finished(@estate_id, id)
    }

    spec is_due = (old db).estates.row(@estate_id) is some(estate)
      and estate.executor_id == user.id
      and estate.stage is :wishing(due)
      and ((old tx).now >= due or are_finished)
    claim if succeeds { is_due and db.divisions.row(@estate_id) is not none }

    // The rules check that the saved division is complete and fair, but not how it was dealt.
    claim if succeeds and db.divisions.row(@estate_id) is some(saved) {
      (old db).spreads_leftovers(@estate_id, saved)
    }

    // Once it's due, a closing is refused only if the executor's screen was out of date.
    claim if is_due { succeeds or Seen<Readiness>.check_unchanged failed _ }

    // Out of date means that it isn't what the screen would be sent now.
    claim before Seen<Readiness>.check_unchanged(checked, expected, _) {
      checked == @seen and expected == readiness(user, old db, (old tx).now, @estate_id)
    }

    viewer = access.permit(db, user, @estate_id, :run_wishes)
    current = Readiness(db, viewer, tx.now)
    if not current.is_overdue and not db.have_all_finished(@estate_id) {
      fail calls.invalid("Not every heir has finished, and they have until the due date.")
    }

    @seen.check_unchanged(current)
    db.divisions.insert(@estate_id, fair_division(db, @estate_id, @seed))
    db.estates.put(@estate_id, Estate { ..viewer.estate, stage: :divided(tx.now) })
    stage_letters.write_to_heirs(db, edit tx, viewer)
  }
}
