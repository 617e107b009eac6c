// What the scenes share. They run the real server on a simulated network, disk and clock.
import server/scenarios { TestClient, as_user }
import ../main

const tokens: List<Str> = [
  "MANAGER_TOKENS=manager:manager-token-for-tests",
  "STAFF_TOKENS=staff:staff-token-for-tests",
  "READER_TOKENS=reader:reader-token-for-tests",
]

pub fn with_server(scene: fn()) { scenarios.run(main.main, settings: tokens, scene) }

fn client(name: Str) -> TestClient {
  as_user(name).with_header("authorization", "Bearer {name}-token-for-tests")
}

pub fn manager() -> TestClient { client("manager") }
pub fn staff() -> TestClient { client("staff") }
pub fn reader() -> TestClient { client("reader") }
