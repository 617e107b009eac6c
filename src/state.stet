// The stored data, and the rules that every change to it has to follow.
import server/saved_state { Tx }
import server/store
import ./access
import ./dish { Dish }

pub type State { pub dishes: store.Table<Text, Dish> = store.Table() }
pub State is store.Tables

pub const database = saved_state.Database<State>.new()

const max_dishes = 2_000

pub State is saved_state.Stored {
  fn rules(before: State, after: State, edit tx: Tx) {
    // A new table won't compile until it's listed here.
    State { dishes } = after

    by_manager = dishes.all_changes(before.dishes, (_, _, _) => tx.role >= access.manager_role)
    tx.guard_rule("only a manager changes a dish", by_manager)

    tx.guard_rule("the quota of dishes", dishes.size() <= max_dishes, message: "Too many dishes.")
  }
}
