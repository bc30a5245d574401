// A load board for a glass studio's shared annealers. NOTES.md lists what must always hold.
import cores
import settings
import system
import server/config
import server/http
import server/saved_state
import ./access
import ./annealers
import ./board
import ./cooling_routes
import ./hold_routes
import ./late_list
import ./members
import ./overrun_routes
import ./pieces
import ./privacy
import ./state { database, manager_role }

fn add_routes(edit router: http.Router<Text>) {
  annealers.add_routes(edit router)
  board.add_routes(edit router)
  members.add_routes(edit router)
  router.health("/healthz", () => true)

  // One of these can retime every load on the board. At the largest, that takes about half a
  // second, which is too near the default limit.
  router.with(http.Options { cpu: 5s }, group => {
    cooling_routes.add_routes(edit group)
    hold_routes.add_routes(edit group)
    late_list.add_routes(edit group)
    overrun_routes.add_routes(edit group)
    pieces.add_routes(edit group)
  })
}

fn main() {
  system.private_file_modes()  // so that this machine's other users can't read what it saves
  host = settings.host("HOST") else "127.0.0.1"
  port = settings.port("PORT") else 8080
  managers = config.tokens_from_env("MANAGER_TOKENS")
  http_config = http.Config {
    max_body: 65_536,
    staff_role: manager_role,
    logged_params: ["id", "piece"],
  }

  // Check the settings first, since opening the data may upgrade it, and that can't be undone.
  http_config.validate(host)
  with saved_state.Store = database.open() {
    cores.each(config.core_count(port), _ => {
      http.serve(
        host,
        port,
        http_config,
        request => access.sign_in(managers, request),
        http.coded_errors,
        add_routes,
        store: database.upkeep(),
      )
    })
  }
}
