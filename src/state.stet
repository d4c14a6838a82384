// The stored data, and the rules that it follows. Rows are kept in memory, and each change is
// synced to a log on disk before its response is sent.
import server/saved_state { Tx }
import server/store

// Everyone who can sign in is staff. Sales agents have role 0.
pub const manager_role = 1
pub const head_manager_role = 2  // The only difference is that they can disable a manager.

pub type Title = Text where not it.is_blank() and it.size <= 400, "must be 1 to 400 bytes of text"

pub data Drama { title: Title }

pub type State { pub dramas: store.Table<Text, Drama> = store.Table() }
pub State is store.Tables

pub const database = saved_state.Database<State>.new()

pub State is saved_state.Stored {
  keeps_members = true

  // This runs after every change, whichever route made it. If a rule is broken, nothing is saved.
  fn rules(before: State, after: State, edit tx: Tx) {
    State { dramas } = after  // A new table won't compile until it's listed here.

    by_manager = tx.role >= manager_role or dramas.all_changes(before.dramas, (_, _, _) => false)
    tx.guard_rule("only a manager changes the catalog", by_manager)
  }
}
