// The manager sets each dish's freshness limit.
import json { Json }
import server/http { Request, Response, Staff }
import server/verbs { Verbs }
import ../access { Manager }
import ../dish { Dish, Limit, Notice }
import ../name { Name }
import ../state { database }

pub fn add_routes(edit router: http.Router<Text>) {
  router.read("GET /dishes", list)
  router.write("PUT /dishes/:dish", set)
}

data DishView is Json { dish: Text, limit_seconds: Int, notice_seconds: Int, on_menu: Bool }

fn view(name: Str, dish: Dish) -> DishView {
  Dish { limit_seconds, notice_seconds, on_menu } = dish
  DishView { dish: name, limit_seconds, notice_seconds, on_menu }
}

data Dishes is Json { dishes: List<DishView> }

fn list(_: Staff<Text>, request: Request) -> Dishes {
  database.read(request, state => Dishes {
    dishes: state.dishes.all().to_list().map(((name, dish)) => view(name, dish)),
  })
}

data DishInput is Json { limit_seconds: Limit, notice_seconds: Notice = 300, on_menu: Bool = true }

fn set(manager: Manager, request: Request, dish: Name, input: DishInput) -> Response {
  DishInput { limit_seconds, notice_seconds, on_menu } = input
  row = Dish { limit_seconds, notice_seconds, on_menu }
  database.write(request, manager.caller, (state, _) => {
    state.dishes.put(dish, row)
    http.json_of(200, view(dish, row))
  })
}
