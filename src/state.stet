// The stored data, and the rules that every change to it has to pass.
import server/saved_state { Tx }
import server/store

pub type Name = Text where 1 <= it.size <= 200

// A short name that the district chooses. It has one spelling, so labels can be compared as they
// are.
pub type Label = Text
  where 1 <= it.size <= 40 and it.bytes.all(b => b is 'a'..='z' | '0'..='9' | '-'),
    "must be 1 to 40 lower-case letters, digits and hyphens"

pub type Credentials = List<Label> where it.size <= 100

pub type Role = office | payroll | teacher | substitute

pub data Person { name: Name, role: Role, credentials: Credentials = [], has_left: Bool = false }

pub type State {
  pub people: store.Table<Text, Person> = store.Table(),  // by the id of their account
}

pub State is store.Tables

pub const database = saved_state.Database<State>.new()

pub State is saved_state.Stored {
  keeps_members = true

  fn rules(before: State, after: State, edit tx: Tx) {
    // A new table won't compile until it's listed here.
    State { people } = after

    // Statements name people long after they have left.
    people_stay = people.all_changes(before.people, (_, _, person) => person is not none)
    tx.guard_rule("nobody is deleted", people_stay)
  }
}
