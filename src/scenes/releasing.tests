// When held sightings go out, at what level and to whom.
import tasks
import server/scenarios { wait }
import ../main { holding_policy, restart, stricter_policy, unprotected_policy, with_holding_server }
import ../samples { example_hold }
import ./models/blurring {
  Blur, Day, DeepKind, Entries, Spot, model_last_day, model_precision, policy_with, sighting_at,
  strictest,
}
import ./models/keys { Label, Remembered }
import ./support/calendar { days_after, jump_to, release_of }
import ./support/clients {
  expect_repeat, publish, publish_backlog, publish_in_wellington, publish_many, publish_walk,
  receive, replay, send, sign_in, subscribe, unsubscribe,
}
import ./support/messages {
  a_kea, another_kea, as_replay, blurred_kea, is_error, keyed, ok, regional_kea, report, sighting,
  square, taxa_in, todays_kakapo,
}

test "a release goes by the roles and subscriptions at that moment, and not to rangers"
    with scenarios {
  with_holding_server(() => {
    _ = sign_in("demoted", "rewi")
    for name in ["promoted", "demoted", "gone"] { expect subscribe(name) == ok }
    publish_walk()
    for name in ["public", "ranger"] { _ = receive(name) }

    jump_to("2027-03-01", "23:00:00")
    expect subscribe("volunteer") == ok
    _ = sign_in("promoted", "rewi")
    _ = sign_in("demoted", "ann")
    _ = subscribe("gone", fields: `,"taxon":"tui"`)
    expect release_of("2027-03-02") == blurred_kea
    for name in ["volunteer", "demoted"] { expect receive(name) == blurred_kea }
    for name in ["ranger", "promoted", "gone"] { expect receive(name) == "" }
    expect subscribe("late") == ok
  })
}

test "a sighting is released once its period and the hold's days have ended" with scenarios {
  (days, first, second) = each((7, "2027-03-09", "2027-04-08"), (0, "2027-03-02", "2027-04-01"))
  with_holding_server(holding_policy.replace(`"days": 7`, "\"days\": {days}"), () => {
    publish_in_wellington()
    expect taxa_in(release_of(first)) == ["korora"]
    expect taxa_in(release_of(second)) == ["kakapo", "tuatara"]
  })
}

test "a release is the same in whatever order it was published" with scenarios {
  requests: List<Text> = [
    sighting("tuatara", "-41.29", "174.75"),
    sighting("kea", "-42.85", "171.55"),
    sighting("kea", "-42.95", "171.65"),
    sighting("kea", "-42.95", "171.55"),
    sighting("kea", "-42.95", "171.55"),
    sighting("korora", "-41.29", "174.75", "2026-11-01"),
  ]
  lines = [
    ("korora", "local", square(-41_290_000, 174_750_000, 10_000), "2026-11-01"),
    ("kea", "district", square(-43_000_000, 171_500_000, 100_000), "2026-11-30"),
    ("kea", "district", square(-43_000_000, 171_500_000, 100_000), "2026-11-30"),
    ("kea", "district", square(-43_000_000, 171_600_000, 100_000), "2026-11-30"),
    ("kea", "district", square(-42_900_000, 171_500_000, 100_000), "2026-11-30"),
    ("tuatara", "district", square(-41_300_000, 174_700_000, 100_000), "2026-11-30"),
  ].map(((taxon, blur, area, to)) => report(taxon, blur, area, "2026-11-01", to))
  with_holding_server(() => {
    for request in each(requests, requests.reversed()) { publish(request) }
    expect release_of("2027-03-02") == lines.join("\n")
  })
}

test "the largest release doesn't make a slow client fall behind, even a ranger" with scenarios {
  with_holding_server(() => {
    publish_many(300, a_kea)
    _ = receive("ranger")
    owed = publish_backlog()
    jump_to("2027-03-02", "00:00:01")
    expect receive("public") == owed.join("\n") + "\n{blurred_kea}".repeat(300)
    expect taxa_in(receive("ranger")).join(" ") == "tui ".repeat(100).trim_end()
  })
}

test "setting the clock back neither repeats a release nor stops the next" with scenarios {
  with_holding_server(() => {
    publish(a_kea)
    jump_to("2037-03-01", "12:00:00")
    expect receive("public") == blurred_kea
    jump_to("2027-03-01", "12:00:00")
    publish(a_kea)
    expect release_of("2027-03-02") == blurred_kea
  })
}

// ## Under another policy

test "a held sighting falls due and goes out at a stricter policy's level" with scenarios {
  with_holding_server(() => {
    publish(sighting("kea", date: "2027-01-20"))
    restart(stricter_policy)
    expect release_of("2027-04-08") == regional_kea
  })
}

test "a held sighting keeps its level under a looser policy, whatever came between" with scenarios {
  with_holding_server(() => {
    publish(sighting("kea", date: "2027-01-20"))
    if each(false, true) { restart(stricter_policy) }
    restart(unprotected_policy)
    cell = square(-43_000_000, 171_500_000, 100_000)
    expect release_of("2027-03-02") == report("kea", "district", cell, "2027-01-01", "2027-01-31")
  })
}

// The example with only the Chatham Islands in its bounds, and only Rangatira Island in its sites.
fn chathams_policy() -> Text {
  (start, _) = holding_policy.cut_text(",\n    \{\n      \"name\": \"An invented hoiho colony\"")
  start.lines().filter(line => not line.contains(`"east": 17`)).join("\n") + "]\}"
}

test "a held sighting is released and replayed though the bounds no longer include it"
    with scenarios {
  with_holding_server(() => {
    publish(another_kea)
    restart(chathams_policy())
    expect is_error(send("volunteer", another_kea), "out_of_bounds")
    expect release_of("2027-03-02") == blurred_kea
    expect replay("public", "2027-03-01") == as_replay(blurred_kea)
  })
}

test "the present hold applies to what's already held" with scenarios {
  with_holding_server(() => {
    publish_in_wellington()
    restart(holding_policy.replace(example_hold, `{"days": 0, "every_seconds": 604800}`))
    expect taxa_in(release_of("2027-03-04")) == ["korora"]
  })
}

// ## Crashes and a failing disk

test "held sightings outlast a power cut, wait for the next release, and are in no other"
    with scenarios {
  with_holding_server(() => {
    publish_in_wellington()
    scenarios.power_loss()
    jump_to("2027-04-10", "06:00:00")
    restart()
    expect replay("public", "2027-01-01") == ok
    heard = release_of("2027-04-11")
    expect taxa_in(heard) == ["kakapo", "korora", "tuatara"]

    scenarios.power_loss()
    restart()
    expect release_of("2027-04-12") == ""
    expect replay("public", "2027-04-11") == as_replay(heard)
    expect taxa_in(replay("public", "2027-04-11", `,"taxon":"birds"`)) == ["kakapo", "korora", ok]
    expect replay("public", "2027-04-12") == ok
  })
}

test "a release that the disk refuses is skipped, and its sightings wait for the next"
    with scenarios {
  with_holding_server(() => {
    publish(a_kea)
    jump_to("2027-03-01", "23:59:58")
    scenarios.set_disk_fault(each(:full, :error))
    wait(5s)
    expect receive("public") == ""

    scenarios.set_disk_fault(:ok)
    wait(1m)
    expect release_of("2027-03-03") == blurred_kea
  })
}

test "whatever fails, a sighting that got ok is in exactly one release, and no early one"
    with scenarios {
  with_holding_server(() => {
    publish(todays_kakapo)
    publish(sighting("korora"))
    _ = receive("ranger")
    expect unsubscribe("ranger") == ok
    jump_to("2027-03-01", "23:59:59.9")
    attempts = [("volunteer", "kea"), ("ranger", "tuatara")]
    (replies, heard) = simulate(() => {
      sent = tasks.map(attempts, ((name, taxon)) => send(name, sighting(taxon)))
      (sent, receive("public"))
    })

    scenarios.power_loss()
    restart()
    heard_later = release_of("2027-03-03")
    released = taxa_in(replay("public"))
    expect released.count(taxon => taxon == "korora") == 1 and not released.has("kakapo")
    for at, (_, taxon) in attempts {
      count = released.count(other => other == taxon)
      expect heard.count(taxon) + heard_later.count(taxon) <= count <= 1
      if replies[at].starts_with(ok) { expect count == 1 }
      if is_error(replies[at], "not_saved") { expect count == 0 }
    }

    expect taxa_in(release_of("2027-04-08")) == ["kakapo"]
  })
}

// ## A model of holding
// Unlike the server, it keeps each sighting's real place and day, and blurs those again.

type HoldDays = Int where 0 <= it <= 365
type Pause = Int where 1 <= it <= 90
data Regime { entries: Entries, days: HoldDays }
type Event = see(DeepKind, Spot, Day, Label?) | pass(Pause) | cut_power(Pause, Regime)
type Events = List<Event> where it.size <= 16

data Kept { kind: DeepKind, spot: Spot, day: Day, blur: Blur }

fn Regime.policy_text(self) -> Text {
  "\{\"hold\":\{\"days\":{@days},\"every_seconds\":86400\},{policy_with(@entries)[1..]}"
}

fn Regime.tighten(self, kept: Kept) -> Kept {
  blur = strictest(@entries, :visitor, kept.kind, kept.spot, kept.day)
  if Int(blur) > Int(kept.blur) { Kept { ..kept, blur } } else { kept }
}

// Its first date, last date, taxon, south and west.
fn Kept.order(self) -> (Text, Text, Text, Int, Int) {
  (size, from) = model_precision(@blur.name, @day)
  south = @spot.lat - @spot.lat.floor_mod(size)
  west = @spot.lon - @spot.lon.floor_mod(size)
  (from, model_last_day(@blur, @day), @kind.name, south, west)
}

fn Kept.line(self) -> Text {
  (from, to, taxon, south, west) = @order()
  report(taxon, @blur.name, square(south, west, model_precision(@blur.name, @day).0), from, to)
}

test "a holding server agrees with the model, across policies" (first: Regime, events: Events)
    with scenarios {
  with_holding_server(first.policy_text(), max_keys: 2, () => {
    var remembered = Remembered {}
    var regime = first, today = "2027-03-01", held = List<Kept>(), released = List<Kept>()
    for event in events + [Event.pass(90)] {
      match event {
        :see(kind, spot, day, label) => {
          var request = sighting_at(kind.name, spot, day)
          kept = regime.tighten(Kept { kind, spot, day, blur: :exact })
          if label is some(key) {
            request = keyed(request, "{key}")
            if remembered.has("ann {key}") {
              expect_repeat(request)
              for name in ["public", "ranger"] { expect receive(name) == "" }
              continue
            }

            remembered.add("ann {key}", is_held: kept.blur is not :exact)
          }

          publish(request)
          if kept.blur is not :exact { held.push(kept) }
          expect receive("public").lines().size == if kept.blur is :exact { 1 } else { 0 }
          expect taxa_in(receive("ranger")) == [kind.name]
        }
        :pass(days) => {
          today = days_after(today, days)
          cutoff = days_after(today, -regime.days)
          due = held
            .map(kept => regime.tighten(kept))
            .filter(kept => model_last_day(kept.blur, kept.day) < cutoff)
            .sorted_by(kept => kept.order())
          held.retain(kept => model_last_day(regime.tighten(kept).blur, kept.day) >= cutoff)
          released.extend(due)
          jump_to(today, "12:00:00")
          expect receive("public") == due.map(kept => kept.line()).join("\n")
        }
        :cut_power(days, next) => {
          scenarios.power_loss()
          today = days_after(today, days)
          jump_to(today, "12:00:00")
          regime = next
          remembered.others = []
          restart(regime.policy_text())
        }
      }

      shown = released.filter(kept => regime.tighten(kept) == kept)
      expect replay("ranger") == as_replay(shown.map(kept => kept.line()).join("\n"))
    }
  })
}
