// Runs the built server with full loads back to back in one annealer, so that a change to the first
// moves them all. Then it kills the server, to see that they're on the disk. This has 60 loads, and
// slow/largest.stet has as many as the board holds.
import exec
import json { Json }
import settings
import tasks
import web

const manager_token = "the-token-of-the-manager"
const pieces_in_load = 200

data Made is Json { id: Text, token: Text = "" }
data Row is Json { up_to_mm: Int, hours: Int }
data Rows is Json { rows: List<Row> }
data Load is Json { starts: Moment, piece_count: Int }
data Board is Json { loads: List<Load> }
data Pieces is Json { pieces: List<Made>, next: Text? }

// Starts the server, and waits until it says that it's ready.
fn start() -> exec.Child {
  program = settings.program("PROGRAM") else panic("PROGRAM isn't set")
  options = exec.Start {
    output: :pipe,
    error: :discard,
    settings: [exec.EnvVar { name: "MANAGER_TOKENS", value: "manager:the-token-of-the-manager" }],
    overrides: exec.any_environment(),
  }

  :started(server) = exec.start(program, options) else panic("the server didn't start")
  if Exec.stream(server, :output)?.next() is none { panic("the server didn't start") }
  server
}

fn client(token: Str) -> web.Client {
  url = settings.url("URL") else panic("URL isn't set")
  web.Client { site: web.site(url), auth: web.bearer_from_secret(copy token, url) }
}

// The table has a row for every thickness, and the last takes an hour longer than the others.
fn supply_table(manager: web.Client, hours: Int) {
  rows = List.filled_by(1_000, i => Row { up_to_mm: i + 1, hours: hours + Int(i == 999) })
  body = json.encode(Rows { rows })
  _ = manager.request("/cooling-table", web.Request { method: "PUT", body: :json(body) })
}

fn book(member: web.Client, load: Str, thickness_mm: Int) -> Made {
  body = json.object().put("label", "v".repeat(100)).put("thickness_mm", thickness_mm)
  member.post_json<Made>("/loads/{load}/pieces", body.put("area_cm2", 5_000).finish())
}

fn check_last_start(member: web.Client, expected: Moment) {
  if member.get_json<Board>("/loads").loads.last()?.starts != expected {
    panic("the last load doesn't start when it should")
  }
}

fn count_own_pieces(member: web.Client) -> Int {
  var count = 0, cursor = ""
  loop {
    page = member.get_json<Pieces>("/pieces?from={cursor}")
    count += page.pieces.size
    cursor = page.next else return count
  }
}

fn timed(what: Str, began: MonotonicTime) { Console.print("{what}: {Clock.monotonic() - began}") }

fn main() { run(60) }

pub fn run(load_count: Int) {
  var server = start()
  manager = client(manager_token)
  member = client(manager.post_json<Made>("/members", `{"name":"Ann"}`).token)
  supply_table(manager, 1)
  kiln = `{"name":"Big Blue","capacity_cm2":1000000,"slack_hours":720}`
  annealer = manager.post_json<Made>("/annealers", kiln).id

  first = Clock.now().round_up(1h) + 24h
  var loads = List<Text>()
  for i in 0..load_count {
    body = json.object().put("annealer", annealer).put("planned_start", "{first + i * 1h}")
    loads.push(manager.post_json<Made>("/loads", body.finish()).id)
  }

  var began = Clock.monotonic()
  for i, load in loads {
    _ = tasks.map_index(pieces_in_load - Int(i == 0), max_tasks: 32, _ => book(member, load, 999))
  }

  timed("filling every load", began)
  began = Clock.monotonic()
  thick = book(member, loads[0], 1_000)
  timed("a booking that moves every load", began)
  check_last_start(member, first + load_count * 1h)

  began = Clock.monotonic()
  _ = member.request("/loads/{loads[0]}/pieces/{thick.id}", web.Request { method: "DELETE" })
  timed("a withdrawal that moves them back", began)
  check_last_start(member, first + (load_count - 1) * 1h)

  began = Clock.monotonic()
  supply_table(manager, 2)
  timed("a table that changes every piece", began)

  _ = exec.stop(server, :kill, 0s)
  began = Clock.monotonic()
  server = start()
  timed("a restart", began)
  check_last_start(member, first + (load_count - 1) * 2h)
  saved = member.get_json<Board>("/loads").loads.sum(load => load.piece_count)
  if saved != load_count * pieces_in_load - 1 { panic("a piece is lost") }
  if count_own_pieces(member) != saved { panic("a piece is on no page") }
  if exec.stop(server, :term, 10s) is not :exited(0) { panic("the server didn't stop cleanly") }
}
