// What happens once as many sightings are held as the server allows.
import server/scenarios { checkpoint, wait }
import ../main { restart, with_holding_server }
import ./support/calendar { days_after, jump_to, release_of }
import ./support/clients { publish, publish_many, receive, send, send_at_once, sign_in }
import ./support/messages {
  a_kea, a_tui, blurred_kea, exact_kea, is_error, ok, sighting, taxa_in, todays_kakapo,
}

test "a full ledger refuses only what would be held, until a release empties it" with scenarios {
  with_holding_server(() => {
    publish_many(300, a_kea)
    expect receive("ranger").lines().size == 300
    expect is_error(send("volunteer", a_kea), "not_saved")
    expect is_error(send("volunteer", sighting("kea", "0", "0")), "out_of_bounds")
    expect is_error(send("volunteer", sighting("kea", date: "2027-11-14")), "future_date")
    expect is_error(send("public", a_kea), "not_signed_in")
    publish(sighting("tui"))
    for name in ["public", "ranger"] { expect taxa_in(receive(name)) == ["tui"] }

    expect release_of("2027-03-02") == "{blurred_kea}\n".repeat(300).trim_end()
    publish(a_kea)
    expect receive("ranger") == exact_kea
    expect release_of("2027-03-03") == blurred_kea
  })
}

test "volunteers who race for the ledger's last place don't both get it" with scenarios {
  with_holding_server(max_held: 2, () => {
    publish(a_kea)
    _ = receive("ranger")
    for i in 0..3 { _ = sign_in("{i}", "ann") }
    replies = simulate(only: [], () => send_at_once(List.filled(3, a_kea)))
    expect replies.count(reply => reply == ok) == 1
    expect replies.count(reply => is_error(reply, "not_saved")) == 2
    expect receive("ranger") == exact_kea
  })
}

// ## The warning

fn warnings_since(since: scenarios.Checkpoint, max_held: Int) -> Int {
  warning = "{max_held} sightings are held, which is the limit, so more will get not_saved"
  lines = since.log_lines().filter(line => line.contains("limit"))
  expect lines.all(line => line == warning)
  lines.size
}

test "a full ledger is logged once, and again after a restart" with scenarios {
  with_holding_server(max_held: 10, () => {
    since = checkpoint()
    publish_many(9, todays_kakapo)
    wait(5s)
    expect warnings_since(since, 10) == 0
    publish(todays_kakapo)
    wait(4s)
    expect warnings_since(since, 10) == 1

    for _ in 0..3 { expect is_error(send("volunteer", a_kea), "not_saved") }
    publish(a_tui)
    wait(1m)
    expect warnings_since(since, 10) == 1

    restart()
    wait(4s)
    expect warnings_since(since, 10) == 2
    expect release_of("2027-04-08").lines().size == 10
    publish(a_kea)
    wait(5s)
    expect warnings_since(since, 10) == 2
  })
}

// A release can be followed at once by enough keas to fill the room that it made.
type Filling = add(is_due: Bool) | release(refills: Bool) | restart | cut_power

type Fillings = List<Filling> where it.size <= 12

test "each time that the ledger fills, or starts full, it's logged just once" (steps: Fillings)
    with scenarios {
  with_holding_server(max_held: 2, () => {
    since = checkpoint()
    var keas = 0, kakapo = 0, warnings = 0, today = "2027-03-01"
    for step in steps {
      var was_full = keas + kakapo == 2
      match step {
        :add(is_due) => {
          request = if is_due { a_kea } else { todays_kakapo }
          expect is_error(send("volunteer", request), "not_saved") == was_full
          if not was_full {
            if is_due { keas += 1 } else { kakapo += 1 }
          }
        }
        :release(refills) => {
          jump_to(today, "23:59:59.9")
          wait(200ms)
          today = days_after(today, 1)
          was_full = kakapo == 2
          keas = if refills { 2 - kakapo } else { 0 }
          publish_many(keas, a_kea)
        }
        :restart | :cut_power => {
          if step is :cut_power { scenarios.power_loss() }
          restart()
          was_full = false
        }
      }

      if keas + kakapo == 2 and not was_full { warnings += 1 }
      wait(4s)
      expect warnings_since(since, 2) == warnings
    }
  })
}
