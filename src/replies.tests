// Helpers that read the server's replies in a scene. studio.tests has those that make requests.
import json { Json }
import server/scenarios { Reply, checkpoint }
import ./studio { at, lift_hold, manager }

// A load's entry on the board. It isn't the server's own type, so that a change to that is noticed.
pub data Entry is Json {
  id: Text,
  annealer: Text,
  status: Text,
  starts: Moment,
  ends: Moment,
  cycle_hours: Int,
  piece_count: Int,
  late_count: Int,
  free_cm2: Int,
}

pub data Board is Json { loads: List<Entry> }

pub fn read_board() -> Board { json.decode<Board>(manager().get("/loads").body) }

// Returns none if the load is off the board.
pub fn Board.entry(self, load: Str) -> Entry? { @loads.first_where(entry => entry.id == load) }

pub fn shown(load: Str) -> Entry? { read_board().entry(load) }

pub fn expect_run(load: Str, starts: Int, ends: Int) {
  entry = shown(load)
  expect entry?.starts == at(starts) and entry?.ends == at(ends)
}

pub fn expect_broken(reply: Reply, load: Str, promised: Int, ready: Int) {
  expect_broken_at(reply, load, at(promised), at(ready))
}

pub fn expect_broken_at(reply: Reply, load: Str, promised: Moment, ready: Moment) {
  expect reply.status() == 409 and reply.text_at("error") == "breaks_promise"
  expect reply.text_at("load") == load
  expect reply.text_at("promised_pickup") == "{promised}"
  expect reply.text_at("would_be_ready") == "{ready}"
}

// Lifts the hold, and returns a moment between the request and its reply. If one of the annealer's
// loads started in that time, it's that start.
pub fn lift_and_time(annealer: Str) -> Moment {
  sent = Moment.from_ms(checkpoint().at)
  reply = lift_hold(annealer)
  answered = Moment.from_ms(checkpoint().at)
  expect reply.status() == 200 and reply.json_at("held_until") == "null"

  here = read_board().loads.filter(entry => entry.annealer == annealer)
  here.first_where(entry => sent <= entry.starts <= answered)?.starts else sent
}

pub fn expect_lifted(annealer: Str) {
  reply = lift_hold(annealer)
  expect reply.status() == 200 and reply.text_at("id") == annealer
  expect reply.json_at("held_until") == "null" and manager().get("/annealers").contains(reply.body)
}
