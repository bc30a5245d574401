// Runs the built server with full loads back to back in one annealer, so that a change to the first
// retimes them all. Then it kills the server, to see that they're on the disk. This has 60 loads,
// and slow/largest.stet has as many as the board holds.
import exec
import json { Json }
import settings
import tasks
import web

const manager_token = "the-token-of-the-manager"
const pieces_in_load = 200

data Made is Json { id: Text, token: Text = "" }
data Row is Json { up_to_mm: Int, hours: Int }
data Rows is Json { rows: List<Row> }
data Load is Json { starts: Moment, piece_count: Int }
data Board is Json { loads: List<Load> }
data Pieces is Json { pieces: List<Made>, next: Text? }

// Starts the server, and waits until it says that it's ready.
fn start() -> exec.Child {
  program = settings.program("PROGRAM") else panic("PROGRAM isn't set")
  options = exec.Start {
    output: :pipe,
    error: :discard,
    settings: [exec.EnvVar { name: "MANAGER_TOKENS", value: "manager:the-token-of-the-manager" }],
    overrides: exec.any_environment(),
  }

  :started(server) = exec.start(program, options) else panic("the server didn't start")
  if Exec.stream(server, :output)?.next() is none { panic("the server didn't start") }
  server
}

fn client(token: Str) -> web.Client {
  url = settings.url("URL") else panic("URL isn't set")
  web.Client { site: web.site(url), auth: web.bearer_from_secret(copy token, url) }
}

// The table has a row for every thickness, and the last takes an hour longer than the others.
fn supply_table(manager: web.Client, hours: Int) {
  rows = List.filled_by(1_000, i => Row { up_to_mm: i + 1, hours: hours + Int(i == 999) })
  body = json.encode(Rows { rows })
  _ = manager.request("/cooling-table", web.Request { method: "PUT", body: :json(body) })
}

fn book(member: web.Client, load: Str, thickness_mm: Int) -> Made {
  body = json.object().put("label", "v".repeat(100)).put("thickness_mm", thickness_mm)
  member.post_json<Made>("/loads/{load}/pieces", body.put("area_cm2", 5_000).finish())
}

fn check_last_start(member: web.Client, expected: Moment) {
  if member.get_json<Board>("/loads").loads.last()?.starts != expected {
    panic("the last load doesn't start when it should")
  }
}

fn count_pieces(reader: web.Client, path: Literal) -> Int {
  var count = 0, cursor = ""
  loop {
    page = reader.get_json<Pieces>("/{path}?from={cursor}")
    count += page.pieces.size
    cursor = page.next else return count
  }
}

fn timed(what: Str, began: MonotonicTime) { Console.print("{what}: {Clock.monotonic() - began}") }

fn main() { run(60) }

pub fn run(load_count: Int) {
  var server = start()
  manager = client(manager_token)
  member = client(manager.post_json<Made>("/members", `{"name":"Ann"}`).token)
  supply_table(manager, 1)
  kiln = `{"name":"Big Blue","capacity_cm2":1000000,"slack_hours":720}`
  annealer = manager.post_json<Made>("/annealers", kiln).id

  first = Clock.now().round_up(1h) + 24h
  var loads = List<Text>()
  for i in 0..load_count {
    body = json.object().put("annealer", annealer).put("planned_start", "{first + i * 1h}")
    loads.push(manager.post_json<Made>("/loads", body.finish()).id)
  }

  var began = Clock.monotonic()
  for i, load in loads {
    _ = tasks.map_index(pieces_in_load - Int(i == 0), max_tasks: 32, _ => book(member, load, 999))
  }

  timed("filling every load", began)
  began = Clock.monotonic()
  thick = book(member, loads[0], 1_000)
  timed("a booking that delays every load", began)
  check_last_start(member, first + load_count * 1h)

  began = Clock.monotonic()
  _ = member.request("/loads/{loads[0]}/pieces/{thick.id}", web.Request { method: "DELETE" })
  timed("a withdrawal that brings them forward", began)
  check_last_start(member, first + (load_count - 1) * 1h)

  began = Clock.monotonic()
  supply_table(manager, 2)
  timed("a table that changes every piece", began)

  _ = exec.stop(server, :kill, 0s)
  began = Clock.monotonic()
  server = start()
  timed("a restart", began)
  check_last_start(member, first + (load_count - 1) * 2h)
  saved = member.get_json<Board>("/loads").loads.sum(load => load.piece_count)
  if saved != load_count * pieces_in_load - 1 { panic("a piece is lost") }
  if count_pieces(member, "pieces") != saved { panic("a piece is on no page") }

  move_to_front(member, loads, first)
  report_delays(manager, annealer, loads, first)

  // The overrun still stands.
  began = Clock.monotonic()
  _ = manager.request("/annealers/{annealer}/hold", web.Request { method: "DELETE" })
  timed("a lift that brings every load forward", began)
  check_last_start(manager, first + 1_000h + (load_count - 2) * 2h)
  if exec.stop(server, :term, 10s) is not :exited(0) { panic("the server didn't stop cleanly") }
}

fn remove(caller: web.Client, load: Str, piece: Made) {
  _ = caller.request("/loads/{load}/pieces/{piece.id}", web.Request { method: "DELETE" })
}

// The first load has room for one piece, and each load takes two hours from `first`.
fn move_to_front(member: web.Client, loads: [Text], first: Moment) {
  last = loads[loads.size - 1]
  remove(member, last, member.get_json<Pieces>("/loads/{last}/pieces").pieces[0])
  thick = book(member, last, 1_000)
  began = Clock.monotonic()
  body = json.object().put("load", loads[0]).finish()
  _ = member.post_json<Made>("/loads/{last}/pieces/{thick.id}/move", body)
  timed("a move that delays every load", began)
  check_last_start(member, first + (loads.size - 1) * 2h + 1h)
  remove(member, loads[0], thick)
}

fn report(until: Moment) -> Text { json.object().put("until", "{until}").finish() }
fn put(body: Str) -> web.Request { web.Request { method: "PUT", body: :json(body) } }

// Gives up the last load for one that starts at once, and then makes all the others late.
fn report_delays(manager: web.Client, annealer: Str, loads: [Text], first: Moment) {
  last = loads[loads.size - 1]
  for piece in manager.get_json<Pieces>("/loads/{last}/pieces").pieces {
    remove(manager, last, piece)
  }

  _ = manager.request("/loads/{last}", web.Request { method: "DELETE" })
  body = json.object().put("annealer", annealer).put("planned_start", "{Clock.now() + 5s}")
  hot = manager.post_json<Made>("/loads", body.finish()).id
  _ = book(manager, hot, 999)
  _ = tasks.sleep(5s)

  var began = Clock.monotonic()
  _ = manager.request("/loads/{hot}/overrun", put(report(first + 1_000h)))
  timed("an overrun that makes every load late", began)
  check_last_start(manager, first + 1_000h + (loads.size - 2) * 2h)

  began = Clock.monotonic()
  _ = manager.request("/annealers/{annealer}/hold", put(report(first + 2_000h)))
  timed("a hold that makes them later", began)
  check_last_start(manager, first + 2_000h + (loads.size - 2) * 2h)

  // The hot load's piece is late too, which makes up for the one that the first load lacks.
  began = Clock.monotonic()
  if count_pieces(manager, "late-pieces") != (loads.size - 1) * pieces_in_load {
    panic("a late piece is on no page")
  }

  timed("every page of the late list", began)
}
