// The stored data, and the rules that every change to it has to follow.
import server/saved_state { Tx }
import server/store
import ./clashes { Crane, Disturbance }
import ./geometry { Position }

// Researchers have role 0.
pub const manager_role = 1

pub type Name = Text
  where not it.is_blank() and it.char_count() <= 80, "must have 1 to 80 characters"

pub data Tree { position: Position }

// What an activity takes from a tree. Cuttings are the kind of sample that's counted.
pub type Takes = nothing | samples | cuttings

pub data Activity { takes: Takes, work: Disturbance }

pub type State {
  pub crane: Crane? = none,
  pub trees: store.Table<Text, Tree> = store.Table(),           // by name
  pub activities: store.Table<Text, Activity> = store.Table(),  // by name
}

pub State is store.Tables

pub const database = saved_state.Database<State>.new()

pub State is saved_state.Stored {
  keeps_members = true

  fn rules(before: State, after: State, edit tx: Tx) {
    // A new table won't compile until it's listed here.
    State { crane, trees, activities } = after

    keeps_records = crane == before.crane
      and trees.all_changes(before.trees, (_, _, _) => false)
      and activities.all_changes(before.activities, (_, _, _) => false)
    tx.guard_rule(
      "only the manager changes the station's records",
      keeps_records or tx.role >= manager_role,
    )
  }
}
