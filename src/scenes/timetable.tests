// When nights fall, what a late one does to the next, and what /healthz says of it.
import json
import server/scenarios {
  Reply, TestClient, anonymous, kill, main_host, move_clock, set_disk_fault, start, wait, wait_for,
}
import ./helpers { begin, found, harsh, host, rewrite, sample, sign_up, totals_of, with_server }

with scenarios

test "a night falls at the time that was announced for it" {
  with_server(() => {
    ann = sign_up("ann")
    cup = host(ann, 2)
    _ = found(ann, cup, "Elm", sample)
    begin(ann, cup)
    for night in 1..=2 {
      wait(json.decode<Moment>(ann.get(cup).json_at("next_night_at")) - Clock.now() - 1s)
      expect ann.get(cup).int_at("nights_played") == night - 1
      wait(2s)
      expect ann.get(cup).int_at("nights_played") == night
    }

    expect not ann.get(cup).body.contains("next_night_at")
  })
}

// Ann governs Elm, which has the sample rules, and Bob governs Oak, which has the harsh ones.
data Cup { ann: TestClient, path: Text, elm: Text, oak: Text }

// Starts a tournament of five nights, with the seed 7.
fn start_cup(night_seconds: Int) -> Cup {
  (ann, bob) = (sign_up("ann"), sign_up("bob"))
  path = host(ann, 5, night_seconds)
  (elm, oak) = (found(ann, path, "Elm", sample), found(bob, path, "Oak", harsh))
  expect ann.post("{path}/start", "").status() == 200
  Cup { ann, path, elm, oak }
}

fn Cup.nights_played(self) -> Int { @ann.get(@path).int_at("nights_played") }
fn Cup.scores(self) -> List<Int> { [@elm, @oak].map(town => totals_of(@ann, town).score) }

fn Cup.next_night_at(self) -> Moment {
  json.decode<Moment>(@ann.get(@path).json_at("next_night_at"))
}

test "after an outage only one night is played, and its governors have time to answer it" {
  with_server(() => {
    cup = start_cup(night_seconds: 4)
    wait(4100ms)
    expect cup.nights_played() == 1
    kill()
    wait(30s)
    back_at = Clock.now()
    start([])
    wait(1s)

    expect cup.nights_played() == 2 and cup.scores() == [295, 187]
    expect back_at <= cup.next_night_at() - 4s < back_at + 100ms
    expect rewrite(cup.ann, cup.elm, "[]").int_at("from_night") == 3
    wait(12s)
    expect cup.nights_played() == 5 and cup.scores() == [854, 350]
  })
}

fn wait_until(time: Moment) { wait(time - Clock.now()) }

test "a night that's a little late keeps the timetable, and one that's over half late moves it" {
  (back_after, next_after) = each((80s, 120s), (100s, 160s))
  with_server(() => {
    cup = start_cup(night_seconds: 60)
    noon = cup.next_night_at() - 60s
    wait_until(noon + 50s)
    kill()
    wait_until(noon + back_after)
    start([])
    wait(100ms)

    expect cup.nights_played() == 1
    expect next_after <= cup.next_night_at() - noon < next_after + 100ms
    wait(5m)
    expect cup.nights_played() == 5 and cup.scores() == [793, 350]
  })
}

type Mishap = outage | full_disk | frozen_machine | clock_jump
type TenthsOfSeconds = Int where 1 <= it <= 120

// What keeps a night from being played, and for how long after it's due.
data Delay { mishap: Mishap, tenths: TenthsOfSeconds }

fn hold_up(mishap: Mishap, until: Moment) {
  match mishap {
    :outage => {
      kill()
      wait_until(until)
      start([])
    }
    :full_disk => {
      set_disk_fault(:full)
      wait_until(until)
      set_disk_fault(:ok)
    }
    :frozen_machine => {
      main_host().pause(until - Clock.now())
      wait_until(until)
    }
    :clock_jump => move_clock(until - Clock.now())
  }
}

test "whatever holds up a night, and for however long, there's time to answer it" (
  delays: [Delay; 4],
) {
  set_time_limit(5m)
  with_server(() => {
    cup = start_cup(night_seconds: 4)
    for played, delay in delays {
      due = cup.next_night_at()
      freed_at = due + 100ms * delay.tenths
      hold_up(delay.mishap, until: freed_at)
      while cup.nights_played() == played {
        expect Clock.now() < freed_at + 15s
        wait(100ms)
      }

      // The night was played at some time from `freed_at` to now.
      next = cup.next_night_at()
      expect cup.nights_played() == played + 1
      if next == due + 4s {
        expect freed_at <= due + 2s and next - Clock.now() > 1800ms
      } else {
        expect next - 4s > due + 2s and freed_at <= next - 4s <= Clock.now()
      }
    }

    wait(5s)
    expect cup.nights_played() == 5 and cup.scores() == [793, 350]
  })
}

fn health() -> Reply { anonymous().get("/healthz") }

test "/healthz fails while a full disk keeps a night from falling, and recovers when it falls" {
  with_server(() => {
    cup = start_cup(night_seconds: 4)
    wait(4100ms)
    due = cup.next_night_at()
    set_disk_fault(:full)
    wait_until(due + 5s)
    expect health().status() == 200
    wait_until(due + 15s)
    expect health().status() == 503 and cup.nights_played() == 1
    expect not health().contains("Cup")
      and not health().contains(cup.ann.get(cup.path).text_at("id"))
    expect rewrite(cup.ann, cup.elm, "[]").status() == 507

    set_disk_fault(:ok)
    wait_for(1m, () => cup.nights_played() == 2)
    wait(1s)
    expect health().status() == 200 and cup.nights_played() == 2

    // An open tournament and a finished one are never overdue.
    _ = found(cup.ann, host(cup.ann, 1, night_seconds: 1), "Elm", sample)
    wait(12s)
    expect cup.nights_played() == 5
    wait(1000h)
    expect health().status() == 200
  })
}

type UpToTen = Int where 1 <= it <= 10

test "/healthz fails just while some tournament's page has a night that's over 10 seconds overdue" (
  night_seconds: [UpToTen; 3],
  fills_at: UpToTen,
) {
  set_time_limit(5m)
  with_server(() => {
    ann = sign_up("ann")
    for seconds in night_seconds {
      cup = host(ann, 2, seconds)
      _ = found(ann, cup, "Elm", "[]")
      expect ann.post("{cup}/start", "").status() == 200
    }

    // Nights are due at whole seconds from now, so this asks between them.
    wait(500ms)
    for second in 1..=45 {
      if second == fills_at { set_disk_fault(:full, optional: true) }
      if second == 30 { set_disk_fault(:ok) }
      pages = json.parse(ann.get("/tournaments").body)
      is_stuck = pages.at("tournaments").items().any(page => {
        page.get("next_night_at") is some(time) and Clock.now() - time.decode<Moment>() > 10s
      })

      expect health().status() == if is_stuck { 503 } else { 200 }
      wait(1s)
    }
  })
}
