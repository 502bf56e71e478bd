// The stored data, and the rules that every change to it has to pass.
import server/saved_state { Tx }
import server/store

pub type Name = Text where 1 <= it.size <= 200

pub data Person { name: Name }

pub type State {
  pub people: store.Table<Text, Person> = store.Table(),  // by the id of their account
}

pub State is store.Tables

pub const database = saved_state.Database<State>.new()

pub State is saved_state.Stored {
  keeps_members = true

  fn rules(before: State, after: State, edit tx: Tx) {
    // A new table won't compile until it's listed here.
    State { people } = after

    // Statements name people long after they have left.
    people_stay = people.all_changes(before.people, (_, _, person) => person is not none)
    tx.guard_rule("nobody is deleted", people_stay)
  }
}
