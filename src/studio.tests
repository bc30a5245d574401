// Helpers for the scenes, which run the real server on a simulated network, disk and clock.
import json
import server/scenarios { Reply, TestClient, as_user }
import ./main

const manager_token = "the-token-of-the-manager"

pub fn with_server(scene: fn()) {
  scenarios.run(main.main, settings: ["MANAGER_TOKENS=manager:{manager_token}"], scene)
}

pub fn manager() -> TestClient {
  as_user("manager").with_header("authorization", "Bearer {manager_token}")
}

// Returns a client that signs in with the token in this reply.
pub fn holder_of(name: Str, issued: Reply) -> TestClient {
  as_user(name).with_header("authorization", "Bearer {issued.text_at("token")}")
}

// Returns a client whose write is safe to retry.
pub fn with_key(client: TestClient, key: Str) -> TestClient {
  client.with_header("idempotency-key", key)
}

pub fn enroll(name: Str) -> Reply {
  manager().post("/members", json.object().put("name", name).finish())
}

pub fn add_member(name: Str) -> TestClient { holder_of(name, enroll(name)) }

// Adds an annealer with 1,000 cm² of shelf, and returns its id.
pub fn add_annealer(slack_hours: Int = 6) -> Text {
  body = json.object().put("name", "Big Blue").put("capacity_cm2", 1_000)
  manager().post("/annealers", body.put("slack_hours", slack_hours).finish()).text_at("id")
}

pub fn edit_annealer(id: Str, name: Str, capacity_cm2: Int, slack_hours: Int? = none) -> Reply {
  var body = json.object().put("name", name).put("capacity_cm2", capacity_cm2)
  if slack_hours is some(hours) { body = body.put("slack_hours", hours) }
  manager().put("/annealers/{id}", body.finish())
}

// Each row is a thickness and its hours.
pub fn supply_table(rows: [(Int, Int)]) -> Reply {
  objects =
    rows.map(((mm, hours)) => json.object().put("up_to_mm", mm).put("hours", hours).finish())
  manager().put("/cooling-table", `{"rows":[` + objects.join(",") + "]}")
}

// Returns the time that many hours after 09:00 on the day that a scene begins.
pub fn at(hour: Int) -> Moment { Moment.from_seconds(1_803_891_600) + hour * 1h }

pub fn schedule(annealer: Str, hour: Int) -> Reply {
  body = json.object().put("annealer", annealer).put("planned_start", "{at(hour)}")
  manager().post("/loads", body.finish())
}

pub fn add_load(annealer: Str, hour: Int) -> Text { schedule(annealer, hour).text_at("id") }

pub fn supply_usual_table() {
  expect supply_table([(6, 4), (12, 8), (25, 16), (50, 40)]).status() == 200
}

// Like `with_server`, in a studio that has the usual table.
pub fn with_table(scene: fn()) {
  with_server(() => {
    supply_usual_table()
    scene()
  })
}

pub fn add_piece(member: TestClient, load: Str, thickness_mm: Int, area_cm2: Int = 100) -> Reply {
  add_labeled(member, load, "{member.name}'s vase", thickness_mm, area_cm2)
}

pub fn add_labeled(
  member: TestClient,
  load: Str,
  label: Str,
  thickness_mm: Int = 6,
  area_cm2: Int = 100,
) -> Reply {
  body = json.object().put("label", label).put("thickness_mm", thickness_mm)
  member.post("/loads/{load}/pieces", body.put("area_cm2", area_cm2).finish())
}

// Returns the path at which a piece that was booked can be withdrawn.
pub fn path_of(piece: Reply) -> Text {
  "/loads/{piece.text_at("load")}/pieces/{piece.text_at("id")}"
}

fn report(until: Moment) -> Text { json.object().put("until", "{until}").finish() }

pub fn send_hold(client: TestClient, annealer: Str, until: Moment) -> Reply {
  client.put("/annealers/{annealer}/hold", report(until))
}

pub fn send_lift(client: TestClient, annealer: Str) -> Reply {
  client.delete("/annealers/{annealer}/hold")
}

pub fn send_overrun(client: TestClient, load: Str, until: Moment) -> Reply {
  client.put("/loads/{load}/overrun", report(until))
}

// These three are the usual case, in which the manager sends it, and any time is on the hour.
pub fn hold(annealer: Str, hour: Int) -> Reply { send_hold(manager(), annealer, at(hour)) }
pub fn lift_hold(annealer: Str) -> Reply { send_lift(manager(), annealer) }
pub fn overrun(load: Str, hour: Int) -> Reply { send_overrun(manager(), load, at(hour)) }

pub fn move_piece(member: TestClient, path: Str, load: Str) -> Reply {
  member.post("{path}/move", json.object().put("load", load).finish())
}
