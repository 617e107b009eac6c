// A service that ages the plates on sushi belts, and tells staff which to pull and what to make.
// NOTES.md has the rules that must always hold.

import cores
import settings
import system
import server/config
import server/http
import server/jobs
import server/saved_state
import server/saved_state_disk
import ./access
import ./clock
import ./lifecycle
import ./namings
import ./routes/belts
import ./routes/dishes
import ./routes/lists
import ./routes/readers
import ./routes/servings
import ./state { database }
import ./strays

fn add_routes(edit router: http.Router<Text>) {
  dishes.add_routes(edit router)
  belts.add_routes(edit router)
  servings.add_routes(edit router)
  readers.add_routes(edit router)
  lists.add_routes(edit router)
  router.health("/healthz", () => true)
  router.background(clock.keep_watch)
  router.background(
    () => jobs.when_due(database, state => state.plates.times(it => it.given_up), lifecycle.give_up)
  )
  router.background(
    () => jobs.when_due(
      database,
      state => state.gone_strays.times(it => it.dropped),
      strays.drop_gone,
    )
  )
  router.background(
    () => jobs.when_due(
      database,
      state => state.namings.times(it => it.kept_until),
      namings.keep_or_drop,
    )
  )
}

pub fn main() {
  system.private_file_modes()
  host = settings.host("HOST") else "127.0.0.1"
  port = settings.port("PORT") else 8080
  tokens = access.tokens_from_env()
  http_config = http.Config { max_body: 262_144, staff_role: access.staff_role }

  // Check the settings first, since opening the data may upgrade it, and that can't be undone.
  http_config.validate(host)
  with saved_state.Store = saved_state_disk.open(database), clock.Finding = clock.Found() {
    clock.look_at_start()
    with settings.Given = settings.give(readers.Start { at: Clock.now().round_down(1ms) }) {
      cores.each(config.core_count(port), _ => {
        http.serve(
          host,
          port,
          http_config,
          request => access.sign_in(tokens, request),
          http.coded_errors,
          add_routes,
          store: database.upkeep(),
        )
      })
    }
  }
}
