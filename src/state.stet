// What the server saves, and the rules that it follows. Rows are held in memory, and each change is
// synced to a log on disk before the reply is sent.
import server/members
import server/saved_state
import server/store
import ./roles { Role }

// A form shows the message that follows each `where`.
pub type UserName = Text
  where not it.is_blank() and it.char_count() <= 100, "Enter a name of up to 100 characters."

pub type Title = Text
  where not it.is_blank() and it.char_count() <= 100, "Enter a name of up to 100 characters."

pub type Note = Text where it.char_count() <= 1_000, "Keep this to 1,000 characters."

pub data Estate { executor_id: Text, name: Title, note: Note = "" }

pub data EstateIndexes { executor: store.Index<Text> }

pub EstateIndexes is store.Indexes<Text, Estate> {
  fn add_keys(edit self, _id: Text, estate: Estate) { @executor.add(estate.executor_id) }
}

pub type State {
  pub names: store.Table<Text, UserName> = store.Table(),  // by user id
  pub estates: store.Table<Text, Estate, store.InMemory, EstateIndexes> = store.Table(),
}

pub State is store.Tables

pub const database = saved_state.Database<State>.new()

// Users sign in with an email address that they've shown is theirs. Their session is in a cookie.
pub const store_options: saved_state.Options = saved_state.Options {
  members: members.Options {
    token_transport: :cookie,
    names: :confirmed_emails,
    // So that an admin who leaves can be removed by another.
    top_role: Role.admin.rank(),
  },
}

pub State is saved_state.Stored {
  keeps_members = true
  keeps_jobs = true
  staff_role = Role.staff.rank()  // The lowest rank for an export that takes `Staff`.

  // This runs after every change, whichever mutation, job or sign-up made it. If a rule is broken,
  // nothing is saved.
  fn rules(before: State, after: State, edit tx: saved_state.Tx) {
    State { names, estates } = after

    only_own_name = names.all_changes(before.names, (member_id, _, _) => member_id == tx.user_id)
    tx.guard_rule(
      "only staff can set someone else's name",
      only_own_name or tx.role >= Role.staff.rank(),
    )

    by_executor = estates.all_old_rows(before.estates, estate => estate.executor_id == tx.user_id)
      and estates.all_new_values(before.estates, it => it.executor_id, id => id == tx.user_id)
    kept_by_executor = tx.keeps_rule("only its executor changes an estate", by_executor)
    proved require kept_by_executor
  }
}
