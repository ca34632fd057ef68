// The steps that scenes share. A scene runs the real server on a simulated network, disk and clock.
import json { Json }
import server/scenarios { Reply, TestClient, anonymous, as_user, wait }
import ./main
import ./samples { kuni, original_six, rocket, small_pots, stay_of, village_body }
import ./stove { Design }
import ./village { Household }

pub fn with_server(scenario: fn()) { scenarios.run(main.main, scenario) }

// The extra second lets the job run.
pub fn wait_days(days: Int) { wait(10s * days + 1s) }

pub fn sign_up(name: Str) -> TestClient {
  as_user(name).with_login(anonymous().post("/join", "name={name}&password={name}+password", :form))
}

pub fn log_in(name: Str) -> TestClient {
  as_user(name)
    .with_login(anonymous().post("/login", "name={name}&password={name}+password", :form))
}

pub fn prototype_body(name: Str, design: Design) -> Text {
  json.object().put("name", name).put("design", design).finish()
}

pub fn build(player: TestClient, name: Str = "Jiko", design: Design = rocket) -> Reply {
  player.post("/prototypes", prototype_body(name, design))
}

pub fn patch(player: TestClient, prototype: Str, body: Str) -> Reply {
  player.patch("/prototypes/{prototype}", body)
}

// The body of a correction that changes only the name.
pub fn new_name(name: Str) -> Text { json.object().put("name", name).finish() }

// Returns the new village's id.
pub fn set_village(author: TestClient, households: [Household] = small_pots) -> Text {
  author.post("/villages", village_body(households)).text_at("id")
}

// A field that's none is left out of the request.
pub fn post_loan(
  player: TestClient,
  prototype: Str,
  household: Str = "wanjiku",
  village_id: Text? = none,
  weeks: Int? = none,
) -> Reply {
  player.post("/loans", json.encode(LoanBody { prototype, household, village: village_id, weeks }))
}

data LoanBody is Json { prototype: Text, household: Text, village: Text?, weeks: Int? }

// Builds a stove and lends it, and returns the loan's path.
pub fn new_loan(
  player: TestClient,
  design: Design = rocket,
  household: Str = "wanjiku",
  weeks: Int = 1,
) -> Text {
  prototype = build(player, design: design).text_at("id")
  "/loans/{post_loan(player, prototype, household, weeks: weeks).text_at("id")}"
}

// The totals that an undisturbed loan of the rocket stove to Wanjiku has after this many days.
pub fn expected_total(days: Int) -> Text { json.encode(stay_of(days, rocket, :wanjiku).tally()) }

// Lends a prototype to each of these households for four weeks, and returns the loans' ids.
pub fn lend_to_all(
  player: TestClient,
  prototype: Str,
  households: [Text] = original_six,
  village_id: Text? = none,
) -> List<Text> {
  households.map(household => post_loan(player, prototype, household, village_id).text_at("id"))
}

// A prototype, and its loans of four weeks to each of a village's households.
pub data Exercise { prototype: Text, loans: List<Text> }

pub fn lend_to_village(player: TestClient, village_id: Str, design: Design = kuni) -> Exercise {
  prototype = build(player, design: design).text_at("id")
  shown = player.get("/villages/{village_id}")
  households =
    List.filled_by(shown.int_at("households.size"), at => shown.text_at("households.{at}.id"))
  Exercise { prototype, loans: lend_to_all(player, prototype, households, village_id) }
}

pub fn results_of(player: TestClient, prototype: Str, village_id: Text? = none) -> Reply {
  query = if village_id is some(id) { "?village={id}" } else { "" }
  player.get("/prototypes/{prototype}/results{query}")
}

pub fn percents(results: Reply) -> List<Int> {
  List.filled_by(results.int_at("households.size"), at => {
    results.int_at("households.{at}.percent_saved")
  })
}

pub fn waiting_for(results: Reply) -> List<Text> {
  json.decode<List<Text>>(results.json_at("waiting_for"))
}

pub fn has_score(results: Reply) -> Bool { results.body.contains(`"score":`) }

pub fn post_entry(player: TestClient, village_id: Str, prototype: Str) -> Reply {
  player.post("/villages/{village_id}/entries", json.object().put("prototype", prototype).finish())
}
