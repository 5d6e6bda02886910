// The stored data, and the rules that every change to it has to pass.
import server/saved_state { Tx }
import server/store
import ./accounts { Role }
import ./rulebook { Rulebook }

pub type State {
  // This has one row at most. It's a table because every change would copy a plain field.
  rulebooks: store.Table<Text, Rulebook> = store.Table(),
}

pub State is store.Tables

pub const database = saved_state.Database<State>.new()

const current = "current"

pub fn State.rulebook(self) -> Rulebook? { @rulebooks.get(current) }

pub fn State.set_rulebook(edit self, rules: Rulebook) { @rulebooks.put(current, rules) }

pub State is saved_state.Stored {
  keeps_members = true

  // If a change breaks one of these, nothing is saved.
  fn rules(before: State, after: State, edit tx: Tx) {
    // A new table won't compile until it's listed here.
    State { rulebooks } = after

    is_supervisor = tx.role >= Role.supervisor.rank
    by_supervisor = rulebooks.all_changes(before.rulebooks, (_, _, _) => is_supervisor)
    tx.guard_rule("only a supervisor changes the rulebook", by_supervisor)
  }
}
