// A dish on the menu, and how long it keeps.

pub type Limit = Int where 1 <= it <= 86_400
pub type Notice = Int where 0 <= it <= 86_400

pub data Dish {
  limit_seconds: Limit,
  notice_seconds: Notice,  // how long before its last plate goes the chefs need to hear of it
  on_menu: Bool,
}
