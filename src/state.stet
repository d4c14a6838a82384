// The stored data, and the rules that it follows. Rows are kept in memory, and each change is
// synced to a log on disk before its response is sent.
import error
import server/saved_state { Tx }
import server/store
import ./access { is_agents_own_change, manager_role }
import ./refusal { Refusal }
import ./schedule { Schedule }
import ./terms { Name }
import ./titles { title_key }

pub data Drama { title: Name, schedule: Schedule = Schedule.new() }

pub data DramaIndexes { title: store.Index<Text> }

pub DramaIndexes is store.Indexes<Text, Drama> {
  // The key can't be unique, or data with a title that an earlier release saved twice wouldn't
  // open.
  fn add_keys(edit self, _id: Text, drama: Drama) { @title.add(title_key(drama.title)) }
}

pub type State {
  pub dramas: store.Table<Text, Drama, store.InMemory, DramaIndexes> = store.Table(),
}

pub State is store.Tables

pub const database = saved_state.Database<State>.new()

// Both of these fail with 404 if there's no such drama, and turn a refusal into its HTTP error.
pub fn State.read_schedule<R: Owned>(self, drama: Str, look: fn(Schedule) -> R fails Refusal) -> R {
  found = @dramas.read(drama, row => look(row.schedule)) catch e { fail e.to_error() }
  error.found(found)
}

pub fn State.edit_schedule<R: Owned>(
  edit self,
  drama: Str,
  change: fn(edit Schedule) -> R fails Refusal,
) -> R {
  var row = error.found(@dramas.get(drama))
  outcome = change(edit row.schedule) catch e { fail e.to_error() }
  @dramas.put(drama, row)
  outcome
}

pub State is saved_state.Stored {
  keeps_members = true

  // This runs after every change, whichever route made it. If a rule is broken, nothing is saved.
  fn rules(before: State, after: State, edit tx: Tx) {
    State { dramas } = after  // A new table won't compile until it's listed here.

    by_manager = tx.role >= manager_role
      or dramas.all_changes(before.dramas, (_, was, now) => was?.title == now?.title)
    kept_by_manager = tx.keeps_rule("only a manager changes the catalog", by_manager)
    proved require kept_by_manager

    // A drama with two entries would have two schedules, and each could sell the same rights.
    no_double = dramas.all_changes(before.dramas, (_, was, now) => {
      some(drama) = now else return true
      was?.title == drama.title or dramas.count_by(it => it.title, title_key(drama.title)) == 1
    })

    kept_no_double = tx.keeps_rule("no drama is given a title that another has", no_double)
    proved require kept_no_double

    only_own = tx.role >= manager_role or dramas.all_changes(before.dramas, (_, was, now) => {
      was is some(earlier)
        and now is some(later)
        and is_agents_own_change(tx.user_id, earlier.schedule.windows, later.schedule.windows)
    })

    kept_only_own = tx.keeps_rule("an agent changes only their own reservations", only_own)
    proved require kept_only_own
  }
}
