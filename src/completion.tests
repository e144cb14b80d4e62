// Completions, through the routes.
import json
import server/scenarios { Reply, kill, start }
import ./samples
import ./scenes { charge, complete, completion, conveyancer, holdings_at, lodge, mill_owners }
import ./scenes { path_of, record, refusal, registrar, release, rival, sale, searcher, with_server }

with scenarios

// Ann owns all of the mill. Application 1 charged it, and is entry 2.
fn with_mortgage(scene: fn()) {
  with_server(() => {
    scenes.register_to_ann("mill")
    complete(charge("ann", "1"))
    scene()
  })
}

fn purchase_steps() -> List<Text> {
  moves = [samples.move("ann", "cy", "1/2"), samples.move("ann", "di", "1/2")]
  [release(2), json.encode(samples.transfer(moves)), charge("cy", "1/2"), charge("di", "1/2")]
}

fn purchase() -> Text { completion(purchase_steps()) }

// A title's last entry, owners and charges, as in "entry 2: ann 1/1; 2 on ann 1/1".
fn summary(title: Reply) -> Text {
  var text = "entry {title.int_at("entry")}: {holdings_at(title, "owners")}"
  for at in 0..title.int_at("charges.size") {
    burdens = holdings_at(title, "charges.{at}.burdens")
    text.add("; {title.int_at("charges.{at}.number")} on {burdens}")
  }

  text
}

fn mill_title() -> Text { summary(searcher().get("/parcels/mill")) }

fn refusal_at(reply: Reply) -> Text { "{refusal(reply)} at {reply.text_at("field")}" }

test "each step is an entry of its own, and they outlast a kill" {
  with_mortgage(() => {
    expect record(lodge(conveyancer(), purchase())).int_at("decisions.0.entry") == 3
    kill()
    start([])
    expect mill_title() == "entry 6: cy 1/2, di 1/2; 5 on cy 1/2; 6 on di 1/2"

    history = searcher().get("/parcels/mill/history")
    expect history.int_at("items.size") == 6
    expect history.json_at("items.1.act")
      == `{"type":"recording","application":1,"dealing":` + charge("ann", "1") + "}"
    for at, step in purchase_steps() {
      item = "items.{at + 2}"
      expect history.text_at("{item}.at") == history.text_at("items.2.at")
      expect history.text_at("{item}.registrar") == "rita"
      expect history.int_at("{item}.act.application") == 2
      expect history.json_at("{item}.act.dealing") == step
      expect history.int_at("{item}.act.step") == at + 1 and history.int_at("{item}.act.steps") == 4
    }

    complete(release(5))
    expect mill_title() == "entry 7: cy 1/2, di 1/2; 6 on di 1/2"
  })
}

test "if a step fails, nothing is entered, and the reply names the first that did" {
  with_mortgage(() => {
    too_much = completion([release(2), sale("ann", "cy", "1/2"), charge("cy", "3/4")])
    for (dealing, expected) in [
      (too_much, "409 share_not_held at dealing.steps[2]"),
      (completion([release(2), release(2)]), "409 no_such_charge at dealing.steps[1]"),
      (completion([charge("cy", "1"), release(9)]), "409 share_not_held at dealing.steps[0]"),
    ] {
      lodged = lodge(conveyancer(), dealing)
      expect refusal_at(record(lodged)) == expected
      expect registrar().get(path_of(lodged)).text_at("status") == "pending"
    }

    expect mill_title() == "entry 2: ann 1/1; 2 on ann 1/1"
    expect searcher().get("/owners/cy/holdings").int_at("items.size") == 0
    expect not record(lodge(conveyancer(), release(9))).contains("field")
  })
}

test "a completion has 2 to 20 valid steps, and none is a completion" {
  with_mortgage(() => {
    to_herself = sale("ann", "cy", "1/2").replace("cy", "ann")
    for steps in [
      List<Text>(),
      [release(2)],
      List.filled(21, release(2)),
      [release(2), purchase()],
      [release(2), to_herself],
    ] {
      expect lodge(conveyancer(), completion(steps)).status() == 400
      expect scenes.notify(conveyancer(), completion(steps)).status() == 400
    }

    longest = completion(List.filled(20, release(2)))
    expect lodge(conveyancer(), longest).json_at("dealing") == longest
  })
}
