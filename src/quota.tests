// A day's quota of bytes, filled through the routes.
import json
import tasks
import server/scenarios { Reply, TestClient, day, kill, move_clock, start }
import ./samples
import ./scenes {
  completion, conveyancer, lodge, lodge_under, notify, record, refusal, register_to_ann, reject,
  release, revise, rival, sale, with_anns_mill, with_server, withdraw,
}

with scenarios

fn big() -> Text { json.encode(samples.big()) }
fn small() -> Text { sale("ann", "cy", "1/3") }

fn lodge_big_on_barn(client: TestClient, times: Int) {
  for _ in 0..times { expect lodge(client, big(), "barn").status() == 201 }
}

test "a day's quota of bytes is filled exactly, counts a repeat once, and lasts until the next day" {
  set_time_limit(120s)
  expect big().size == 3_125 and small().size == 68
  with_anns_mill(() => {
    register_to_ann("barn")
    lodge_big_on_barn(conveyancer(), 1_598)
    notice = notify(conveyancer(), big(), "barn")
    expect notice.status() == 201

    with_key = conveyancer().with_header("idempotency-key", "the-last")
    longer = big().replace("1/50", "2/100")
    last = lodge(with_key, longer)
    repeat = lodge(with_key, longer)
    expect last.status() == 201 and last.int_at("number") == 1
    expect repeat.status() == 201 and repeat.body == last.body
    expect refusal(lodge(conveyancer(), small())) == "409 too_many_bytes"
    expect refusal(notify(conveyancer(), small())) == "409 too_many_bytes"

    // Any other refusal comes first.
    expect lodge(conveyancer(), `{"type":"gift"}`).status() == 400
    expect refusal(lodge_under(conveyancer(), notice, big())) == "409 no_live_notice"
    expect refusal(lodge(conveyancer(), release(9))) == "409 no_such_charge"

    expect conveyancer().get("/applications?limit=1").status() == 200
    expect withdraw(conveyancer(), last).status() == 200
    expect record(notice).status() == 200 and reject(notice).status() == 200

    kill()
    start([])
    expect refusal(lodge(conveyancer(), small())) == "409 too_many_bytes"
    expect lodge(rival(), small()).int_at("number") == 2

    move_clock(day)
    expect lodge(conveyancer(), small()).int_at("number") == 3
  })
}

test "when lodgings arrive together, only what fits is accepted, and a smaller one still may be" {
  set_time_limit(120s)
  with_server(() => {
    register_to_ann("barn")
    expect lodge(rival(), small(), "barn").status() == 201
    lodge_big_on_barn(rival(), 1_598)

    replies = tasks.map_index(8, _ => lodge(rival(), big(), "barn"))
    refused = replies.filter(reply => reply.status() != 201)
    expect refused.size == 7 and refused.all(reply => refusal(reply) == "409 too_many_bytes")
    expect lodge(rival(), small(), "barn").int_at("number") == 1_601
  })
}

// With 20 steps it's 62,551 bytes, so a day has room for 79, and then for one of 18 steps.
fn big_completion(steps: Size) -> Text { completion(List.filled(steps, big())) }

test "revisions and lodgings share the day's bytes, even when they arrive together" {
  set_time_limit(120s)
  with_anns_mill(() => {
    largest = big_completion(20)
    for _ in 0..7 {
      earlier = lodge(conveyancer(), largest)
      for _ in 0..10 {
        expect revise(conveyancer(), earlier, largest).status() == 200
      }
    }

    lodged = lodge(conveyancer(), largest)
    replies = tasks.map_index(6, i => {
      if i % 2 == 0 {
        revise(conveyancer(), lodged, largest)
      } else {
        lodge(conveyancer(), largest)
      }
    })

    refused = replies.filter(reply => reply.status() > 201)
    expect refused.size == 5 and refused.all(reply => refusal(reply) == "409 too_many_bytes")
    expect refusal(revise(conveyancer(), lodged, largest)) == "409 too_many_bytes"
    unknown = completion(List.filled(19, big()) + [release(9)])
    expect refusal(revise(conveyancer(), lodged, unknown)) == "409 no_such_charge"
    expect notify(rival(), largest).status() == 201
    expect refusal(revise(conveyancer(), lodged, big_completion(19))) == "409 blocked"
    expect withdraw(conveyancer(), lodged).status() == 200
  })
}

test "a revision counts its new dealing, on its own day, and gives nothing back" {
  set_time_limit(120s)
  with_anns_mill(() => {
    lodged = List.filled_by(79, _ => lodge(conveyancer(), big_completion(20)))
    expect revise(conveyancer(), lodged[0], big_completion(2)).status() == 200

    kill()
    start([])
    expect refusal(revise(conveyancer(), lodged[0], big_completion(17))) == "409 too_many_bytes"
    expect revise(conveyancer(), lodged[0], big_completion(16)).int_at("revisions.size") == 2
    expect refusal(lodge(conveyancer(), big())) == "409 too_many_bytes"

    move_clock(day)
    for one in lodged {
      expect revise(conveyancer(), one, big_completion(20)).status() == 200
    }

    expect refusal(lodge(conveyancer(), big_completion(19))) == "409 too_many_bytes"
    expect lodge(conveyancer(), big_completion(18)).int_at("number") == 80
  })
}
