// Starting an estate, describing it, and finding the ones that someone has a part in.
import calls { Edit }
import server/backend { Tx, User }
import ../share/stage { Stage }
import ./access { Action, Viewer }
import ./account
import ./mail/farewells
import ./state { Estate, Note, State, Title }

const max_estates = 20

pub data Details { name: Title, note: Note }

pub data Overview {
  key id: Text,
  details: Details,
  executor_name: Text,
  executor_address: Text,
  is_executor: Bool,
  is_heir: Bool,
  is_first_visit: Bool,
  allowed: List<Action>,
  stage: Stage,
  round: Int,
  paused_due: Moment?,
  heir_count: Int,
  to_divide: Int,
  willed: Int,
}

fn Details.new(estate: Estate) -> Details { Details { name: estate.name, note: estate.note } }

fn Overview.new(db: State, viewer: Viewer) -> Overview {
  items = viewer.items(db)
  willed = items.count(((_, item)) => item.willed_to is not none)
  Overview {
    id: viewer.estate_id,
    details: Details(viewer.estate),
    executor_name: account.name_of(db, viewer.estate.executor_id),
    executor_address: viewer.executor_address(db),
    is_executor: viewer.is_executor,
    is_heir: viewer.heir_id is not none,
    is_first_visit: viewer.is_first_visit(db),
    allowed: viewer.allowed(),
    stage: viewer.estate.stage,
    round: viewer.estate.round,
    paused_due: viewer.estate.paused_due,
    heir_count: viewer.heirs(db).size,
    to_divide: items.size - willed,
    willed,
  }
}

export query mine(user: User, db: State) -> List<Overview> {
  claim if succeeds {
    every listed in result { access.has_part(db, user, listed.id) }
  }

  access.estate_ids(db, user).map(id => Overview(db, access.viewer(db, user, id)))
}

export query overview(user: User, db: State, estate_id: Text) -> Overview {
  Overview(db, access.viewer(db, user, estate_id))
}

export mutation start(user: User, edit db: State, edit tx: Tx, name: Title) -> Text {
  if db.estates.count_by(it => it.executor, user.id) >= max_estates {
    fail calls.invalid("One account can be the executor of up to {max_estates} estates.")
  }

  id = tx.new_id()
  db.estates.insert(id, Estate { executor_id: user.id, name })
  id
}

export mutation describe(
  user: User,
  edit db: State,
  estate_id: Text,
  change: Edit<Details>,
) -> Details {
  estate = access.permit(db, user, estate_id, :describe).estate
  details = change.over(Details(estate))
  db.estates.put(estate_id, Estate { ..estate, name: details.name, note: details.note })
  details
}

export mutation delete(user: User, edit db: State, edit tx: Tx, estate_id: Text) {
  executor = access.permit(db, user, estate_id, :prepare)
  farewells.tell(db, edit tx, executor, executor.heirs(db).map(((id, _)) => id), :deleted)
  _ = db.heirs.remove_range(:under(estate_id))
  _ = db.wish_lists.remove_range(:under(estate_id))
  _ = db.finished.remove_range(:under(estate_id))
  _ = db.visits.remove_range(:under(estate_id))
  _ = db.items.remove_range(:under(estate_id))
  _ = db.reopenings.remove_range(:under(estate_id))
  _ = db.heir_corrections.remove_range(:under(estate_id))
  _ = db.item_corrections.remove_range(:under(estate_id))
  db.estates.remove(estate_id)
}
