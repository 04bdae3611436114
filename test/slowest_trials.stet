// Holds the slowest trials that the limits allow on the built server, and checks that nothing waits
// for them.
import json
import tasks
import web
import ./helpers {
  join, Made, OwnTowns, start_server, start_tournament, stop_cleanly, wait_for_night,
}

// Every act earns a mark that lasts as long as it can.
fn busiest_policy() -> Text {
  rules = ["helped", "refused", "made_report", "was_reported"].map(
    deed => "\{\"when\":\"{deed}\",\"points\":1,\"lasts\":14}"
  )

  "\{\"name\":\"Busy\",\"rules\":[{rules.join(",")}]}"
}

data Shape { policies: Size, seeds: Size, nights: Size }

const smallest = Shape { policies: 1, seeds: 1, nights: 1 }

// Returns the status of a trial with full beds.
fn ask_trial(api: web.Client, shape: Shape) -> Int {
  policies = List.filled(shape.policies, busiest_policy()).join(",")
  seeds = json.encode(List.filled_by(shape.seeds, i => i))
  pest = `{"moves":["refuse"],"reports":"everyone"}`
  rest = "\"seeds\":{seeds},\"nights\":{shape.nights},\"visitors\":[{pest},{pest},{pest}]"
  body = "\{\"policies\":[{policies}],{rest}}"
  call = web.Request { method: "POST", body: :bytes("application/json", body), timeout: 10s }
  :response(response) = api.send("/trials", call) else panic("a trial took over 10 seconds")
  response.status
}

// Ann asks twice at once, just before a night falls. Whichever call is refused goes on to see what
// the server does meanwhile.
fn hold(ann: web.Client, bob: web.Client, shape: Shape) {
  cup = bob.post_json<Made>("/tournaments", `{"name":"Cup","nights":1,"night_seconds":1}`).id
  town = bob.post_json<Made>("/tournaments/{cup}/towns", busiest_policy()).id
  start_tournament(bob, cup)
  _ = tasks.sleep(850ms)

  statuses = tasks.map_index(2, _ => {
    status = ask_trial(ann, shape)
    if status == 429 {
      wait_for_night(bob, cup, 1)
      if bob.get_json<OwnTowns>("/towns").towns[0].id != town { panic("Bob lost his town") }
      if ask_trial(bob, smallest) != 200 { panic("Bob was refused for Ann's trial") }

      // These have connections of their own, so they reach several cores.
      if tasks.map_index(8, _ => ask_trial(ann, smallest)).any(again => again != 429) {
        panic("something waited for Ann's trial, or she had two at once")
      }
    }

    status
  })

  if statuses.sorted() != [200, 429] { panic("two trials at once got {statuses}") }
  if ask_trial(ann, smallest) != 200 { panic("Ann was refused after her trial had answered") }
}

fn main() {
  server = start_server()
  (ann, bob) = (join("ann"), join("bob"))
  hold(ann, bob, Shape { policies: 10, seeds: 20, nights: 30 })
  hold(ann, bob, Shape { policies: 12, seeds: 5, nights: 100 })
  stop_cleanly(server)
}
