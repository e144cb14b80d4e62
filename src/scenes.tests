// Helpers for the tests that run the real server on a simulated network, disk and clock.
import json
import server/scenarios { Reply, TestClient, as_user }
import ./main
import ./samples

const tokens = """
  sam 1 [REDACTED]sam
  cora 2 [REDACTED]cora
  carl 2 [REDACTED]carl
  cleo 2 [REDACTED]cleo
  rita 3 [REDACTED]rita
  rob 3 [REDACTED]rob
  pat 2 [REDACTED]pat
  pat 3 [REDACTED]pat-as-registrar
  una 4 [REDACTED]una

  """

pub fn with_server(scene: fn()) {
  scenarios.run(main.main, files: [("tokens.txt", tokens)], scene)
}

pub fn user(name: Str) -> TestClient {
  as_user(name).with_header("authorization", "Bearer [REDACTED]{name}")
}

pub fn searcher() -> TestClient { user("sam") }
pub fn conveyancer() -> TestClient { user("cora") }
pub fn rival() -> TestClient { user("carl") }
pub fn registrar() -> TestClient { user("rita") }

// Pat has two tokens, under one name.
pub fn pat_as_conveyancer() -> TestClient { user("pat") }
pub fn pat_as_registrar() -> TestClient { user("pat-as-registrar") }

// Unless `owners` says otherwise, Ann has all of it.
pub fn register(
  parcel: Str,
  description: Str,
  owners: Str = `{"owner":"ann","share":"1"}`,
) -> Reply {
  named = `{"id":` + json.quote(parcel) + `,"description":` + json.quote(description)
  registrar().post("/parcels", named + `,"owners":[` + owners + "]}")
}

// Registers "mill", of which Ann and Bo each own half.
pub fn register_mill() -> Reply {
  register("mill", "The old mill", `{"owner":"ann","share":"1/2"},{"owner":"bo","share":"1/2"}`)
}

pub fn register_to_ann(parcel: Str) { expect register(parcel, "Some land").status() == 201 }

// Ann and Bo each own half of the mill.
pub fn with_shared_mill(scene: fn()) {
  with_server(() => {
    expect register_mill().status() == 201
    scene()
  })
}

// Ann owns all of the mill.
pub fn with_anns_mill(scene: fn()) {
  with_server(() => {
    register_to_ann("mill")
    scene()
  })
}

// Ann owns all of the mill. Application 1 charged it, and is entry 2.
pub fn with_mortgage(scene: fn()) {
  with_anns_mill(() => {
    complete(charge("ann", "1"))
    scene()
  })
}

// As well as that mortgage, application 2 charged half of the mill, and is entry 3.
pub fn with_two_charges(scene: fn()) {
  with_mortgage(() => {
    complete(charge("ann", "1/2"))
    scene()
  })
}

// These write a step as JSON, which by itself is also a dealing.
pub fn sale(from: Str, to: Str, share: Str) -> Text { json.encode(samples.sale(from, to, share)) }

pub fn charge(owner: Str, share: Str) -> Text { json.encode(samples.charge(owner, share)) }
pub fn release(number: Int) -> Text { json.encode(samples.release(number)) }

// It takes any steps at all, so that a test can send a bad completion.
pub fn completion(steps: [Text]) -> Text {
  `{"type":"completion","steps":[` + steps.join(",") + "]}"
}

// A sale in that many equal moves, which add up to 1/`parts` of the parcel.
fn sale_in_moves(from: Str, to: Str, parts: Int, moves: Int) -> Text {
  json.encode(samples.transfer(List.filled(moves, samples.move(from, to, "1/{parts * moves}"))))
}

// It has too many moves to be worked out inside a change.
pub fn long_purchase(buyer: Str) -> Text {
  half = sale_in_moves("ann", buyer, 2, 26)
  completion([half, half, charge(buyer, "1")])
}

pub fn lodge(client: TestClient, dealing: Str, parcel: Str = "mill") -> Reply {
  client.post("/parcels/{parcel}/applications", `{"dealing":` + dealing + "}")
}

pub fn notify(client: TestClient, dealing: Str, parcel: Str = "mill") -> Reply {
  client.post("/parcels/{parcel}/notices", `{"dealing":` + dealing + "}")
}

// It takes only the notice's number, so a test can name one from another parcel.
pub fn lodge_under(client: TestClient, notice: Reply, dealing: Str, parcel: Str = "mill") -> Reply {
  body = `{"notice":` + notice.json_at("number") + `,"dealing":` + dealing + "}"
  client.post("/parcels/{parcel}/applications", body)
}

// The path of the application in a reply.
pub fn path_of(lodged: Reply) -> Text {
  "/parcels/{lodged.text_at("parcel")}/applications/{lodged.int_at("number")}"
}

pub fn revise(client: TestClient, lodged: Reply, dealing: Str) -> Reply {
  client.post("{path_of(lodged)}/revise", `{"dealing":` + dealing + "}")
}

pub fn record_by(client: TestClient, lodged: Reply) -> Reply {
  client.post("{path_of(lodged)}/record", "")
}

pub fn record(lodged: Reply) -> Reply { record_by(registrar(), lodged) }

pub fn record_as_seen(lodged: Reply, revisions: Int) -> Reply {
  registrar().post("{path_of(lodged)}/record", json.object().put("revisions", revisions).finish())
}

pub fn withdraw(client: TestClient, lodged: Reply) -> Reply {
  client.post("{path_of(lodged)}/withdraw", "")
}

pub fn reject(lodged: Reply) -> Reply {
  registrar().post("{path_of(lodged)}/reject", `{"reason":"The deed isn't signed."}`)
}

// Lodges a dealing, and has it recorded.
pub fn complete(dealing: Str, parcel: Str = "mill") {
  expect record(lodge(conveyancer(), dealing, parcel)).status() == 200
}

fn correction_of(amendments: Str) -> Text {
  `{"reason":"A slip of the pen","amendments":[` + amendments + "]}"
}

pub fn amend_by(client: TestClient, amendments: Str, parcel: Str = "mill") -> Reply {
  client.post("/parcels/{parcel}/corrections", correction_of(amendments))
}

pub fn amend(amendments: Str, parcel: Str = "mill") -> Reply {
  amend_by(registrar(), amendments, parcel)
}

pub fn strike(entry: Int) -> Text { `{"type":"strike","entry":` + "{entry}}" }

pub fn strikes(entries: [Int]) -> Text { entries.map(strike).join(",") }

pub fn swap_in(entry: Int, dealing: Str) -> Text {
  `{"type":"replace","dealing":` + dealing + `,"entry":` + "{entry}}"
}

// The holdings in a reply's list, as in "ann 1/2, bo 1/2".
pub fn holdings_at(reply: Reply, path: Str) -> Text {
  var holdings = List<Text>()
  for at in 0..reply.int_at("{path}.size") {
    holdings.push("{reply.text_at("{path}.{at}.owner")} {reply.text_at("{path}.{at}.share")}")
  }

  holdings.join(", ")
}

pub fn mill_owners() -> Text { holdings_at(searcher().get("/parcels/mill"), "owners") }

// The status and the code of a refusal, as in "409 blocked".
pub fn refusal(reply: Reply) -> Text { "{reply.status()} {reply.text_at("error")}" }

// A title's last entry, owners and charges, as in "entry 2: ann 1/1; 2 on ann 1/1".
pub fn summary(title: Reply) -> Text {
  var text = "entry {title.int_at("entry")}: {holdings_at(title, "owners")}"
  for at in 0..title.int_at("charges.size") {
    burdens = holdings_at(title, "charges.{at}.burdens")
    text.add("; {title.int_at("charges.{at}.number")} on {burdens}")
  }

  text
}

pub fn mill_title() -> Text { summary(searcher().get("/parcels/mill")) }

pub fn refusal_at(reply: Reply) -> Text { "{refusal(reply)} at {reply.text_at("field")}" }
