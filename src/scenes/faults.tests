// Crashes and disk faults leave no trace in any score or history.
import server/scenarios { TestClient, kill, start, wait }
import ./helpers { found, host, id_of, sample, sign_up, stern, visit, with_server }

with scenarios

test "whatever fails, each night is played once, and none is skipped" {
  set_time_limit(5m)
  with_server(() => {
    (ann, bob) = (sign_up("ann"), sign_up("bob"))
    (calm, stormy) = (host(ann, 2, night_seconds: 2), host(ann, 2, night_seconds: 2))
    for cup in [calm, stormy] {
      _ = (found(ann, cup, "Elm", sample), found(bob, cup, "Oak", stern))
    }

    expect ann.post("{calm}/start", "").status() == 200
    wait(5s)

    expect ann.post("{stormy}/start", "").status() == 200
    simulate(() => wait(3s))
    kill()
    wait(10s)
    start([])
    wait(3s)

    (expected, got) = (ann.get(calm), ann.get(stormy))
    expect got.int_at("nights_played") == 2
    for i in 0..2 {
      expect got.int_at("towns.{i}.score") == expected.int_at("towns.{i}.score")
    }
  })
}

// All that's shown of a town's two nights. A rival's id is the one thing that a replay changes.
fn history_of(reader: TestClient, town: Str, rival: Str) -> List<Text> {
  ["nights", "nights/1", "nights/2"].map(page => {
    reply = reader.get("{town}/{page}")
    expect reply.status() == 200
    reply.body.replace(id_of(rival), "rival")
  })
}

// Plays a tournament with a visitor twice, the second time with faults, and compares the histories.
fn expect_same_histories(play_with_faults: fn()) {
  with_server(() => {
    (ann, bob) = (sign_up("ann"), sign_up("bob"))
    (calm, stormy) = (host(ann, 2, night_seconds: 2), host(ann, 2, night_seconds: 2))
    places =
      [calm, stormy].map(cup => (found(ann, cup, "Elm", sample), found(bob, cup, "Oak", stern)))
    for (elm, _) in places { expect visit(bob, elm).status() == 201 }
    expect ann.post("{calm}/start", "").status() == 200
    wait(5s)

    expect ann.post("{stormy}/start", "").status() == 200
    play_with_faults()
    wait(10s)

    histories = places.map(((elm, oak)) => history_of(ann, elm, oak) + history_of(ann, oak, elm))
    expect histories[1] == histories[0]
  })
}

// Reading histories is slow, so two tests share the faults, and each has time for all of its own.
test "a crash or a power loss leaves no trace in any history" {
  set_time_limit(5m)
  expect_same_histories(() => simulate(only: [:crash, :power_loss], () => wait(3s)))
}

test "a failing disk, or any other fault, leaves no trace in any history" {
  set_time_limit(5m)
  expect_same_histories(() => simulate(except: [:crash, :power_loss], () => wait(3s)))
}
