// The stored data, and the rules that every change to it has to follow.
import server/saved_state { Tx }
import server/store
import ./access
import ./belt { Belt }
import ./dish { Dish }

pub type State {
  pub dishes: store.Table<Text, Dish> = store.Table(),
  pub belts: store.Table<Text, Belt> = store.Table(),
}

pub State is store.Tables

pub const database = saved_state.Database<State>.new()

const max_dishes = 2_000
const max_belts = 100

pub State is saved_state.Stored {
  fn rules(before: State, after: State, edit tx: Tx) {
    // A new table won't compile until it's listed here.
    State { dishes, belts } = after

    by_manager = dishes.all_changes(before.dishes, (_, _, _) => tx.role >= access.manager_role)
    tx.guard_rule("only a manager changes a dish", by_manager)

    is_sound = belts.all_changes(before.belts, (_, _, row) => {
      belt = row else return true
      belt.layout.flaw(belt.motion.closed) is none
    })

    tx.guard_rule("a belt's layout is sound, and has an open station", is_sound)

    tx.guard_rule("the quota of belts", belts.size() <= max_belts, message: "Too many belts.")
    tx.guard_rule("the quota of dishes", dishes.size() <= max_dishes, message: "Too many dishes.")
  }
}
