// These tests run the real main on a simulated network and clock.
import codec
import net
import tasks
import server/scenarios { checkpoint, run_command, send_sigterm, wait }
import ./samples { example_hold, holding_policy_file, policy_file }
import ./scenes/models/blurring {
  Blur, Day, DeepKind, Entries, Spot, model_last_day, model_precision, policy_with, sighting_at,
  strictest,
}
import ./scenes/models/keys { Label, Remembered }
import ./scenes/support/calendar { days_after, jump_to, release_of }
import ./scenes/support/clients {
  connect, exchange, expect_repeat, gather_audience, hear_to_the_end, publish, publish_backlog,
  publish_in_wellington, publish_many, publish_walk, receive, replay, send, send_at_once, sign_in,
  subscribe, unsubscribe,
}
import ./scenes/support/messages {
  a_kea, a_tui, already_published, as_replay, blurred_kea, exact_kea, is_error, keyed, ok,
  regional_kea, replay_request, report, sighting, sign_in_request, square, subscribe_request,
  taxa_in, taxa_request, todays_kakapo, todays_korora, token_of,
}

// ## What it's started with

pub const plain_policy = policy_file.utf8_lossy()
pub const holding_policy = holding_policy_file.utf8_lossy()
const stricter_policy = holding_policy.replace(`"taxon": "kakapo"`, `"taxon": "kea"`)
const unprotected_policy = `{"taxa":[{"name":"kea"}],"hold":` + example_hold + `}`
pub const policy_without_kea = unprotected_policy.replace("kea", "tui")
pub const data_folder = "saved/here"
pub const tokens_file = "ann 1 token-of-ann-0123456789\nrewi 2 token-of-rewi-0123456789\n"

pub type Owner = ann | rewi  // the names in that file

// What the server is started with.
pub data Launch {
  policy: Text = plain_policy,
  tokens: Text = tokens_file,
  is_piped: Bool = false,  // The tokens come through a pipe.
  has_folder: Bool = false,
}

// The simulated disk has no pipes, but the server treats a device in the same way.
fn Launch.tokens_path(self) -> Str {
  if @is_piped { "/dev/tokens" } else { "tokens.txt" }
}

fn Launch.files(self) -> List<(Str, [u8])> { [("policy.json", @policy), (@tokens_path(), @tokens)] }

pub fn Launch.command(self) -> Text {
  "--listen 127.0.0.1:8090 --policy policy.json --tokens {@tokens_path()}"
    + if @has_folder { " --data {data_folder}" } else { "" }
}

pub const holding_launch = Launch { policy: holding_policy, has_folder: true }

// ## Starting and stopping it

pub fn with_server(launch: Launch = Launch {}, autostart: Bool = true, scenario: fn()) {
  command = launch.command()
  scenarios.run(main, autostart, command.words().list(), launch.files(), scenario)
}

// What the server prints as it refuses to start, and exits with 2.
pub fn complaint_about(launch: Launch) -> Text {
  var complaint = ""
  with_server(launch, autostart: false, () => {
    outcome = run_command(launch.command())
    expect outcome.exit_code == 2
    complaint = outcome.stderr
  })

  complaint
}

fn small_main(max_connections: Int, max_held: Size, max_keys: Size) -> u8 {
  run(100, max_held, max_keys, listener.Options { ..talk.options, max_connections }) catch _ {
    return 1
  }

  0
}

// Its feed holds 100 sightings.
pub fn with_small_server(
  launch: Launch = Launch {},
  max_connections: Int = 4,
  max_held: Size = 300,
  max_keys: Size = 300,
  scenario: fn(),
) {
  command = launch.command()
  scenarios.run(
    () => small_main(max_connections, max_held, max_keys),
    settings: command.words().list(),
    files: launch.files(),
    scenario,
  )
}

// Its feed holds 100 sightings, and the audience is already gathered.
pub fn with_holding_server(
  policy_text: Str = holding_policy,
  max_held: Size = 300,
  max_keys: Size = 300,
  scenario: fn(),
) {
  launch = Launch { ..holding_launch, policy: policy_text }
  with_small_server(launch, max_connections: 20, max_held, max_keys, () => {
    gather_audience()
    scenario()
  })
}

pub fn restart(policy_text: Str = holding_policy) {
  for name in ["volunteer", "ranger", "public"] { scenarios.close(name) }
  scenarios.write_file("policy.json", policy_text)
  scenarios.start([])
  gather_audience()
}

fn stop_within(limit: Duration) {
  since = checkpoint()
  send_sigterm()
  expect since.exit_codes() == [0]
  expect Duration.from_ms(checkpoint().at - since.at) < limit
}

// ## Tests

test "a shutdown doesn't wait for an idle client" with scenarios {
  with_server(() => {
    gather_audience()
    _ = send("a", taxa_request)
    stop_within(1s)
  })
}

test "a release goes by the roles and subscriptions at that moment, and not to rangers"
    with scenarios {
  with_holding_server(() => {
    _ = sign_in("demoted", "rewi")
    for name in ["promoted", "demoted", "gone"] { expect subscribe(name) == ok }
    publish_walk()
    for name in ["public", "ranger"] { _ = receive(name) }

    jump_to("2027-03-01", "23:00:00")
    expect subscribe("volunteer") == ok
    _ = sign_in("promoted", "rewi")
    _ = sign_in("demoted", "ann")
    _ = subscribe("gone", fields: `,"taxon":"tui"`)
    expect release_of("2027-03-02") == blurred_kea
    for name in ["volunteer", "demoted"] { expect receive(name) == blurred_kea }
    for name in ["ranger", "promoted", "gone"] { expect receive(name) == "" }
    expect subscribe("late") == ok
  })
}

test "a sighting is released once its period and the hold's days have ended" with scenarios {
  (days, first, second) = each((7, "2027-03-09", "2027-04-08"), (0, "2027-03-02", "2027-04-01"))
  with_holding_server(holding_policy.replace(`"days": 7`, "\"days\": {days}"), () => {
    publish_in_wellington()
    expect taxa_in(release_of(first)) == ["korora"]
    expect taxa_in(release_of(second)) == ["kakapo", "tuatara"]
  })
}

test "a release is the same in whatever order it was published" with scenarios {
  requests: List<Text> = [
    sighting("tuatara", "-41.29", "174.75"),
    sighting("kea", "-42.85", "171.55"),
    sighting("kea", "-42.95", "171.65"),
    sighting("kea", "-42.95", "171.55"),
    sighting("kea", "-42.95", "171.55"),
    sighting("korora", "-41.29", "174.75", "2026-11-01"),
  ]
  lines = [
    ("korora", "local", square(-41_290_000, 174_750_000, 10_000), "2026-11-01"),
    ("kea", "district", square(-43_000_000, 171_500_000, 100_000), "2026-11-30"),
    ("kea", "district", square(-43_000_000, 171_500_000, 100_000), "2026-11-30"),
    ("kea", "district", square(-43_000_000, 171_600_000, 100_000), "2026-11-30"),
    ("kea", "district", square(-42_900_000, 171_500_000, 100_000), "2026-11-30"),
    ("tuatara", "district", square(-41_300_000, 174_700_000, 100_000), "2026-11-30"),
  ].map(((taxon, blur, area, to)) => report(taxon, blur, area, "2026-11-01", to))
  with_holding_server(() => {
    for request in each(requests, requests.reversed()) { publish(request) }
    expect release_of("2027-03-02") == lines.join("\n")
  })
}

test "held sightings outlast a power cut, wait for the next release, and are in no other"
    with scenarios {
  with_holding_server(() => {
    publish_in_wellington()
    scenarios.power_loss()
    jump_to("2027-04-10", "06:00:00")
    restart()
    expect replay("public", "2027-01-01") == ok
    heard = release_of("2027-04-11")
    expect taxa_in(heard) == ["kakapo", "korora", "tuatara"]

    scenarios.power_loss()
    restart()
    expect release_of("2027-04-12") == ""
    expect replay("public", "2027-04-11") == as_replay(heard)
    expect taxa_in(replay("public", "2027-04-11", `,"taxon":"birds"`)) == ["kakapo", "korora", ok]
    expect replay("public", "2027-04-12") == ok
  })
}

test "the largest release doesn't make a slow client fall behind, even a ranger" with scenarios {
  with_holding_server(() => {
    publish_many(300, a_kea)
    _ = receive("ranger")
    owed = publish_backlog()
    jump_to("2027-03-02", "00:00:01")
    expect receive("public") == owed.join("\n") + "\n{blurred_kea}".repeat(300)
    expect taxa_in(receive("ranger")).join(" ") == "tui ".repeat(100).trim_end()
  })
}

test "a release that the disk refuses is skipped, and its sightings wait for the next"
    with scenarios {
  with_holding_server(() => {
    publish(a_kea)
    jump_to("2027-03-01", "23:59:58")
    scenarios.set_disk_fault(each(:full, :error))
    wait(5s)
    expect receive("public") == ""

    scenarios.set_disk_fault(:ok)
    wait(1m)
    expect release_of("2027-03-03") == blurred_kea
  })
}

test "setting the clock back neither repeats a release nor stops the next" with scenarios {
  with_holding_server(() => {
    publish(a_kea)
    jump_to("2037-03-01", "12:00:00")
    expect receive("public") == blurred_kea
    jump_to("2027-03-01", "12:00:00")
    publish(a_kea)
    expect release_of("2027-03-02") == blurred_kea
  })
}

test "a held sighting falls due and goes out at a stricter policy's level" with scenarios {
  with_holding_server(() => {
    publish(sighting("kea", date: "2027-01-20"))
    restart(stricter_policy)
    expect release_of("2027-04-08") == regional_kea
  })
}

test "a held sighting keeps its level under a looser policy, whatever came between" with scenarios {
  with_holding_server(() => {
    publish(sighting("kea", date: "2027-01-20"))
    if each(false, true) { restart(stricter_policy) }
    restart(unprotected_policy)
    cell = square(-43_000_000, 171_500_000, 100_000)
    expect release_of("2027-03-02") == report("kea", "district", cell, "2027-01-01", "2027-01-31")
  })
}

test "the present hold applies to what's already held" with scenarios {
  with_holding_server(() => {
    publish_in_wellington()
    restart(holding_policy.replace(example_hold, `{"days": 0, "every_seconds": 604800}`))
    expect taxa_in(release_of("2027-03-04")) == ["korora"]
  })
}

test "a replay gives anyone the released version, matched as a subscription is" with scenarios {
  with_holding_server(() => {
    publish_walk()
    for name in ["public", "ranger"] { _ = receive(name) }
    kea = as_replay(release_of("2027-03-02"))
    expect kea == as_replay(blurred_kea)
    for name in ["public", "volunteer", "ranger", "newcomer"] { expect replay(name) == kea }
    expect replay("public", fields: ",{square(-42_990_000, 171_510_000, 1)}") == kea
    expect replay("public", fields: ",{square(-42_900_000, 171_510_000, 1)}") == ok
    expect is_error(replay("public", fields: `,"taxon":"moa"`), "unknown_taxon")
    expect is_error(replay("public", fields: `,"area":{}`), "bad_request")
    expect is_error(replay("public", "2027-02-29"), "bad_request")
    expect is_error(send("public", `{"type":"replay"}`), "bad_request")
    expect replay("public", "0000-01-01") == kea and replay("public", "9999-12-31") == ok

    publish(sighting("tui"))
    expect taxa_in(receive("public")) == ["tui"] and receive("newcomer") == ""
  })
}

test "a replay leaves out just what the present policy would blur more, or can't name"
    with scenarios {
  with_holding_server(() => {
    publish(a_kea)
    _ = release_of("2027-03-02")
    for policy_text in [stricter_policy, policy_without_kea] {
      restart(policy_text)
      expect replay("ranger") == ok
    }

    restart(unprotected_policy)
    expect replay("ranger") == as_replay(blurred_kea)
  })
}

test "a sighting is replayed at the level of its release, and not of its publishing"
    with scenarios {
  with_holding_server(() => {
    publish(sighting("kea", date: "2027-01-20"))
    restart(stricter_policy)
    _ = release_of("2027-04-08")
    if each(false, true) { restart() }
    expect replay("public") == as_replay(regional_kea)
  })
}

test "only the latest are kept, but a slow replay loses none of them" with scenarios {
  taxon = "tuatara".pad_end(100, 'a')  // Its replay is then more than a socket takes.
  with_holding_server(holding_policy.replace("tuatara", taxon), () => {
    scenarios.close("ranger")
    publish_many(300, sighting(taxon))
    first = release_of("2027-03-02")
    socket = connect()
    _ = Net.write(socket, "{replay_request("2027-01-01")}\n")

    publish_many(299, a_kea)
    second = release_of("2027-03-03")
    latest = as_replay("{first.lines()[299]}\n{second}")
    expect replay("public") == latest
    expect release_of("2027-03-04") == ""
    expect scenarios.stored_rows("released").size == 300

    var slow = listener.wrap_outgoing(socket.id(), 1s)
    for line in as_replay(first).lines() {
      expect (slow.read_line(4096).utf8_lossy() catch _ { panic("it was cut short") }) == line
    }

    _ = sign_in("ranger", "rewi")
    restart(holding_policy.replace("tuatara", taxon))
    expect replay("public") == latest
  })
}

test "whatever fails, a sighting that got ok is in exactly one release, and no early one"
    with scenarios {
  with_holding_server(() => {
    publish(todays_kakapo)
    publish(sighting("korora"))
    _ = receive("ranger")
    expect unsubscribe("ranger") == ok
    jump_to("2027-03-01", "23:59:59.9")
    attempts = [("volunteer", "kea"), ("ranger", "tuatara")]
    (replies, heard) = simulate(() => {
      sent = tasks.map(attempts, ((name, taxon)) => send(name, sighting(taxon)))
      (sent, receive("public"))
    })

    scenarios.power_loss()
    restart()
    heard_later = release_of("2027-03-03")
    released = taxa_in(replay("public"))
    expect released.count(taxon => taxon == "korora") == 1 and not released.has("kakapo")
    for at, (_, taxon) in attempts {
      count = released.count(other => other == taxon)
      expect heard.count(taxon) + heard_later.count(taxon) <= count <= 1
      if replies[at].starts_with(ok) { expect count == 1 }
      if is_error(replies[at], "not_saved") { expect count == 0 }
    }

    expect taxa_in(release_of("2027-04-08")) == ["kakapo"]
  })
}

test "a client that subscribes and catches up while a release is being saved gets it once"
    with scenarios {
  with_holding_server(() => {
    publish(a_kea)
    jump_to("2027-03-01", "23:59:59.9")
    scenarios.set_disk_fault(:slow(200ms))
    wait(each(0ms, 99ms, 101ms, 200ms, 400ms))
    first = send("newcomer", "{subscribe_request()}\n{replay_request("2027-01-01")}")
    expect (first + receive("newcomer")).count("kea") == 1
  })
}

type HoldDays = Int where 0 <= it <= 365
type Pause = Int where 1 <= it <= 90
data Regime { entries: Entries, days: HoldDays }
type Event = see(DeepKind, Spot, Day, Label?) | pass(Pause) | cut_power(Pause, Regime)
type Events = List<Event> where it.size <= 16

data Kept { kind: DeepKind, spot: Spot, day: Day, blur: Blur }

fn Regime.policy_text(self) -> Text {
  "\{\"hold\":\{\"days\":{@days},\"every_seconds\":86400\},{policy_with(@entries)[1..]}"
}

fn Regime.tighten(self, kept: Kept) -> Kept {
  blur = strictest(@entries, :visitor, kept.kind, kept.spot, kept.day)
  if Int(blur) > Int(kept.blur) { Kept { ..kept, blur } } else { kept }
}

// Its first date, last date, taxon, south and west.
fn Kept.order(self) -> (Text, Text, Text, Int, Int) {
  (size, from) = model_precision(@blur.name, @day)
  south = @spot.lat - @spot.lat.floor_mod(size)
  west = @spot.lon - @spot.lon.floor_mod(size)
  (from, model_last_day(@blur, @day), @kind.name, south, west)
}

fn Kept.line(self) -> Text {
  (from, to, taxon, south, west) = @order()
  report(taxon, @blur.name, square(south, west, model_precision(@blur.name, @day).0), from, to)
}

test "a holding server agrees with the model, across policies" (first: Regime, events: Events)
    with scenarios {
  with_holding_server(first.policy_text(), max_keys: 2, () => {
    var remembered = Remembered {}
    var regime = first, today = "2027-03-01", held = List<Kept>(), released = List<Kept>()
    for event in events + [Event.pass(90)] {
      match event {
        :see(kind, spot, day, label) => {
          var request = sighting_at(kind.name, spot, day)
          kept = regime.tighten(Kept { kind, spot, day, blur: :exact })
          if label is some(key) {
            request = keyed(request, "{key}")
            if remembered.has("ann {key}") {
              expect_repeat(request)
              for name in ["public", "ranger"] { expect receive(name) == "" }
              continue
            }

            remembered.add("ann {key}", is_held: kept.blur is not :exact)
          }

          publish(request)
          if kept.blur is not :exact { held.push(kept) }
          expect receive("public").lines().size == if kept.blur is :exact { 1 } else { 0 }
          expect taxa_in(receive("ranger")) == [kind.name]
        }
        :pass(days) => {
          today = days_after(today, days)
          cutoff = days_after(today, -regime.days)
          due = held
            .map(kept => regime.tighten(kept))
            .filter(kept => model_last_day(kept.blur, kept.day) < cutoff)
            .sorted_by(kept => kept.order())
          held.retain(kept => model_last_day(regime.tighten(kept).blur, kept.day) >= cutoff)
          released.extend(due)
          jump_to(today, "12:00:00")
          expect receive("public") == due.map(kept => kept.line()).join("\n")
        }
        :cut_power(days, next) => {
          scenarios.power_loss()
          today = days_after(today, days)
          jump_to(today, "12:00:00")
          regime = next
          remembered.others = []
          restart(regime.policy_text())
        }
      }

      shown = released.filter(kept => regime.tighten(kept) == kept)
      expect replay("ranger") == as_replay(shown.map(kept => kept.line()).join("\n"))
    }
  })
}

test "without a hold, a key is remembered until the server stops" with scenarios {
  with_server(() => {
    gather_audience()
    publish(keyed(a_kea, "1"))
    expect_repeat(keyed(a_kea, "1"))
    expect receive("public") == blurred_kea and receive("ranger") == exact_kea

    restart(plain_policy)
    publish(keyed(a_kea, "1"))
    expect receive("public") == blurred_kea and receive("ranger") == exact_kea
  })
}

test "a key belongs to one token, and refuses any other sighting under it" with scenarios {
  with_holding_server(() => {
    more_tokens = "bo 1 token-of-bo-0123456789\nann 1 token-of-phone-0123456789\n"
    scenarios.write_file("tokens.txt", tokens_file + more_tokens)
    restart()
    for request in [keyed(a_tui, "a"), keyed(a_tui, "A"), a_tui, a_tui] { publish(request) }
    for owner in ["bo", "phone"] {
      _ = sign_in("volunteer", owner)
      publish(keyed(a_tui, "a"))
    }

    _ = sign_in("volunteer", "ann")
    expect_repeat(keyed(a_kea, "a"))
    for name in ["public", "ranger"] { expect taxa_in(receive(name)) == List.filled(6, "tui") }
    expect release_of("2027-03-02") == ""
  })
}

test "a key has 1 to 64 bytes, and is compared exactly" with scenarios {
  with_holding_server(() => {
    for key in ["", "x".repeat(65), "ō".repeat(33), `\ud800`] {
      expect is_error(send("volunteer", keyed(a_tui, key)), "bad_request")
    }

    keys: List<Text> = ["x".repeat(64), "ō".repeat(32), "ō", `o\u0304`, "o", "o ", `o\u0000`]
    for key in keys { publish(keyed(a_tui, key)) }
    for key in keys + [`\u006f`] { expect_repeat(keyed(a_tui, key)) }
    publish_many(2, keyed(a_tui, "").replace(`""`, "null"))
    expect receive("public").lines().size == keys.size + 2
  })
}

test "the other refusals come before already_published, and don't use up a key" with scenarios {
  faults: List<(Text, Str)> = [
    (sighting("kea", lat: "42.945123"), "out_of_bounds"),
    (sighting("kea", date: "2027-11-14"), "future_date"),
    (sighting("kea", date: "2027-02-29"), "bad_request"),
    (sighting("moa"), "unknown_taxon"),
  ]
  valid = each(a_kea, a_tui)
  with_holding_server(() => {
    for reply in [ok, already_published] {
      for (request, code) in faults {
        expect is_error(send("volunteer", keyed(request, "1")), code)
      }

      expect is_error(send("public", keyed(a_kea, "1")), "not_signed_in")
      expect send("volunteer", keyed(valid, "1")) == reply
      _ = receive("public")
    }
  })
}

test "no message carries a key, even a faulty one" with scenarios {
  request = keyed(a_tui, "7531")
  with_holding_server(() => {
    replies = [
      request,
      request,
      keyed(a_kea, "7531 again"),
      keyed(a_tui, "7531".repeat(17)),
      keyed(request, "7531"),
      request.replace(`"7531"`, "7531"),
      request.replace(`"7531"`, `["7531"]`),
      request.replace(`"key"`, `"kee"`),
      request.replace(`7531"`, "7531"),
    ].map(line => send("volunteer", line))
    heard = [receive("ranger"), receive("public"), release_of("2027-03-02"), replay("ranger")]
    for text in replies + heard { expect text.contains("type") and not text.contains("7531") }
  })
}

test "only the latest keys of sightings that weren't held are remembered" with scenarios {
  with_small_server(() => {
    _ = sign_in("volunteer", "ann")
    for number in 1..=300 { publish(keyed(a_tui, "{number}")) }
    publish(a_tui)
    expect_repeat(keyed(a_tui, "1"))
    publish(keyed(a_tui, "301"))
    expect_repeat(keyed(a_tui, "2"))
    publish(keyed(a_tui, "1"))
  })
}

test "a resend isn't heard again, and a held sighting's key outlasts its release and a power cut"
    with scenarios {
  requests = [keyed(a_kea, "1"), keyed(a_tui, "2")]
  with_holding_server(() => {
    for request in requests { publish(request) }
    scenarios.close("volunteer")
    _ = sign_in("volunteer", "ann")
    for request in requests { expect_repeat(request) }
    expect_repeat(keyed(a_tui, "1"))
    expect taxa_in(receive("ranger")) == ["kea", "tui"]
    expect taxa_in(receive("public")) == ["tui"]
    expect release_of("2027-03-02") == blurred_kea

    jump_to("2027-03-02", "00:01:00")
    scenarios.power_loss()
    restart()
    expect_repeat(keyed(a_kea, "1"))
    expect release_of("2027-03-03") == ""
    expect replay("public") == as_replay(blurred_kea)
    publish(keyed(a_tui, "2"))
    for name in ["public", "ranger"] { expect taxa_in(receive(name)) == ["tui"] }
  })
}

test "a resend is recognized under a stricter policy, or one that wouldn't hold it" with scenarios {
  district = square(-41_300_000, 174_700_000, 100_000)
  local = square(-41_290_000, 174_750_000, 10_000)
  outcomes: List<(Text, Str, Text)> = [
    (
      holding_policy.replace(`"taxon": "reptiles"`, `"taxon": "penguins"`),
      "2027-04-08",
      report("korora", "district", district, "2027-03-01", "2027-03-31"),
    ),
    (
      unprotected_policy.replace("kea", "korora"),
      "2027-03-09",
      report("korora", "local", local, "2027-03-01", "2027-03-01"),
    ),
  ]
  (policy_text, date, line) = each(outcomes)
  with_holding_server(() => {
    publish(keyed(todays_korora, "1"))
    restart(policy_text)
    expect_repeat(keyed(todays_korora, "1"))
    expect release_of(date) == line
    expect release_of("2027-07-08") == "" and receive("ranger") == ""
  })
}

test "a full ledger still recognizes a resend, and forgets only its oldest key" with scenarios {
  with_holding_server(() => {
    publish(keyed(a_tui, "exact"))
    for number in 1..=300 { publish(keyed(a_kea, "{number}")) }
    expect_repeat(keyed(a_kea, "1"))
    expect is_error(send("volunteer", keyed(a_kea, "301")), "not_saved")
    for name in ["public", "ranger"] { _ = receive(name) }

    expect release_of("2027-03-02").lines().size == 300
    publish(a_kea)
    expect_repeat(keyed(a_kea, "1"))
    publish(keyed(a_kea, "301"))
    expect_repeat(keyed(a_kea, "2"))
    publish(keyed(a_kea, "1"))
    expect_repeat(keyed(a_tui, "exact"))
    expect scenarios.stored_rows("keys").size == 300
  })
}

test "a full disk still recognizes a resend, and doesn't use up a key" with scenarios {
  with_holding_server(() => {
    publish(keyed(a_kea, "1"))
    scenarios.set_disk_fault(:full)
    for key in ["2", "2", "3"] {
      expect is_error(send("volunteer", keyed(a_kea, key)), "not_saved")
    }

    expect_repeat(keyed(a_kea, "1"))
    publish(keyed(a_tui, "3"))

    scenarios.set_disk_fault(:ok)
    wait(10s)
    publish(keyed(a_kea, "2"))
    expect scenarios.stored_rows("held").size == 2
  })
}

test "neither a key nor its token is written to disk" with scenarios {
  with_holding_server(() => {
    publish(keyed(a_kea, "nest by the hut"))
    publish(keyed(a_tui, "exact sighting"))

    // This was worked out in Python. If it changes, the keys on disk are no longer recognized.
    digest = "6c365db1c6948bb78e84fb3b3e53d89e18f074b6279e79bc6e2bca0001b4945f"
    fingerprint = codec.from_hex(digest) else panic("that's hex")
    numbers = fingerprint.map(byte => "{Int(byte)}").join(",")
    expect scenarios.stored_rows("keys").map(row => row.value) == ["[{numbers}]"]
    for secret in ["nest", "exact sighting", "token-of"] {
      expect scenarios.count_writes_containing(secret) == 0
    }
  })
}

test "of the sightings that are sent at once with one key, just one is published" with scenarios {
  taxa = each("kea kea kea", "kea tui tuatara", "tui kaka kea").words().list()
  with_holding_server(() => {
    for i in 0..3 { _ = sign_in("{i}", "ann") }
    requests = taxa.map(taxon => keyed(sighting(taxon), "1"))
    replies = simulate(only: [], () => send_at_once(requests))
    expect replies.sorted() == [already_published, already_published, ok]

    winner = taxa[replies.find(ok) else panic("one got ok")]
    expect taxa_in(receive("ranger")) == [winner]
    expect taxa_in(receive("public") + release_of("2027-03-02")) == [winner]
  })
}

test "a resend waits for its own key's save, and other keys don't" with scenarios {
  with_holding_server(() => {
    publish(a_kea)
    for name in ["first", "resend"] { _ = sign_in(name, "ann") }
    scenarios.set_disk_fault(:slow(5s))
    expect send("first", keyed(a_kea, "1")) == ""
    expect send("resend", keyed(each(a_kea, a_tui), "1")) == ""
    publish(keyed(a_tui, "2"))
    scenarios.close("first")
    wait(5s)
    expect receive("resend") == already_published
    expect taxa_in(receive("ranger")) == ["kea", "tui", "kea"]
  })
}

test "a sighting that can't be saved leaves its key to one that was sent at the same time"
    with scenarios {
  with_holding_server(max_held: 1, () => {
    publish(a_kea)
    for i in 0..3 { _ = sign_in("{i}", "ann") }
    requests = [a_kea, a_kea, a_tui].map(request => keyed(request, "1"))
    replies = simulate(only: [], () => send_at_once(requests))
    expect replies[2] == ok and taxa_in(receive("public")) == ["tui"]
    for reply in replies[..2] {
      expect is_error(reply, "not_saved") or reply == already_published
    }
  })
}

test "a key whose save is in doubt gets no reply until the disk can tell, and other keys do"
    with scenarios {
  (resend, taxon) = each((a_kea, "kea"), (a_tui, "tui"))
  with_holding_server(() => {
    publish(keyed(a_kea, "saved"))
    scenarios.set_disk_fault(:error)
    for request in [a_kea, resend, resend] {
      expect send("volunteer", keyed(request, "1")) == "[closed]"
      _ = sign_in("volunteer", "ann")
    }

    expect_repeat(keyed(resend, "saved"))
    for _ in 0..2 {
      expect is_error(send("volunteer", keyed(a_kea, "2")), "not_saved")
    }

    publish(keyed(sighting("kaka"), "2"))

    scenarios.set_disk_fault(:ok)
    wait(10s)
    publish(keyed(resend, "1"))
    expect_repeat(keyed(resend, "1"))
    expect taxa_in(receive("ranger")) == ["kea", "kaka", taxon]
  })
}

test "a save in doubt counts as accepted just if it's released" with scenarios {
  resend = keyed(each(a_kea, a_tui), "1")
  with_holding_server(() => {
    publish(sighting("korora"))
    scenarios.set_disk_fault(:error)
    expect send("volunteer", keyed(sighting("tuatara"), "1")) == "[closed]"
    _ = sign_in("volunteer", "ann")
    if each(false, true) { scenarios.kill() } else { scenarios.power_loss() }
    scenarios.set_disk_fault(:ok)
    restart()
    reply = send("volunteer", resend)
    expect reply == ok or reply == already_published

    scenarios.power_loss()
    restart()
    expect release_of("2027-03-02").contains("tuatara") == (reply == already_published)
  })
}

test "a sighting whose reply was lost in a power cut can be resent, and is released once"
    with scenarios {
  hourly_policy = holding_policy.replace("86400", "3600")
  request = keyed(todays_korora, "1")
  (pause, reply) = each((0ms, ok), (500ms, ok), (5s, already_published))
  with_holding_server(hourly_policy, () => {
    publish(keyed(todays_kakapo, "0"))
    scenarios.set_disk_fault(:slow(1s), optional: true)
    socket = connect()
    _ = Net.write(socket, "{sign_in_request(token_of("ann"))}\n{request}\n")
    wait(pause)
    scenarios.power_loss()
    scenarios.set_disk_fault(:ok)
    restart(hourly_policy)
    expect send("volunteer", request) == reply
    expect taxa_in(release_of("2027-03-09")) == ["korora"]
  })
}

test "whatever fails, resending until there's an answer publishes a sighting just once"
    with scenarios {
  with_holding_server(() => {
    publish(sighting("korora"))
    for i in 0..2 { _ = sign_in("{i}", "ann") }
    requests = [a_kea, a_kea].map(request => keyed(request, "1"))
    replies = simulate(() => send_at_once(requests))

    // This one would go out at once, so nothing but the key's check can stop it.
    _ = sign_in("newcomer", "ann")
    probe = send("newcomer", keyed(a_tui, "1"))
    expect probe == ok or probe == already_published
    if probe == ok {
      expect not replies.any(reply => reply.starts_with(ok) or reply.starts_with(already_published))
    }

    expect replies.count(reply => reply.starts_with(ok)) <= 1
    scenarios.power_loss()
    restart()
    if probe == already_published { expect_repeat(requests[0]) } else { publish(requests[0]) }
    expect taxa_in(release_of("2027-03-02")) == ["kea", "korora"]
  })
}

type Upload = send(Owner, Label?, is_kea: Bool) | stray(Owner, Label) | next_day | cut_power
type Uploads = List<Upload> where it.size <= 40

test "the server agrees with the model of keys" (uploads: Uploads) with scenarios {
  with_holding_server(max_held: 4, max_keys: 2, () => {
    var remembered = Remembered {}, held_count = 0, today = "2027-03-01"
    for upload in uploads + [Upload.next_day] {
      var public = List<Text>(), rangers = List<Text>()
      match upload {
        :send(owner, label, is_kea) => {
          _ = sign_in("volunteer", owner.name)
          taxon = if is_kea { "kea" } else { "tui" }
          request = label.map(it => keyed(sighting(taxon), "{it}")) else sighting(taxon)
          key = label.map(it => "{owner.name} {it}")
          if key is some(given) and remembered.has(given) {
            expect_repeat(request)
          } else if is_kea and held_count == 4 {
            expect is_error(send("volunteer", request), "not_saved")
          } else {
            publish(request)
            if key is some(given) { remembered.add(given, is_held: is_kea) }
            if is_kea { held_count += 1 } else { public.push(taxon) }
            rangers.push(taxon)
          }
        }
        :stray(owner, label) => {
          _ = sign_in("volunteer", owner.name)
          request = keyed(sighting("kea", lat: "42.945123"), "{label}")
          expect is_error(send("volunteer", request), "out_of_bounds")
        }
        :next_day => {
          today = days_after(today, 1)
          jump_to(today, "12:00:00")
          public = List.filled(held_count, "kea")
          held_count = 0
        }
        :cut_power => {
          scenarios.power_loss()
          restart()
          remembered.others = []
        }
      }

      expect taxa_in(receive("public")) == public and taxa_in(receive("ranger")) == rangers
    }
  })
}

fn notes_in(heard: [Text]) -> List<Text> {
  heard.filter_map(line => line.cut_text(`"ranger_note":"`).1.map(rest => "{rest.cut('"').0}"))
}

test "a stop during an upload loses no nest, and the rest can be resent" with scenarios {
  nests = List.filled_by(40, at => "nest {at + 1}")
  requests = nests.map(nest => keyed(a_kea.replace("nest 12", nest), nest) + "\n").join("")
  with_holding_server(() => {
    (replies, heard, public, _) = tasks.all(
      () => hear_to_the_end("volunteer", requests),
      () => hear_to_the_end("ranger"),
      () => hear_to_the_end("public"),
      () => {
        scenarios.wait_for(1s, () => scenarios.stored_rows("held").size >= 5)
        stop_within(1s)
      },
    )
    accepted = replies.size
    expect accepted >= 5 and replies.all(reply => reply == ok)
    expect notes_in(heard) == nests[..accepted] and public == []

    restart()
    expect exchange("volunteer", requests).lines()
      == List.filled_by(40, at => if at < accepted { already_published } else { ok })
    expect notes_in(receive("ranger").lines().map(line => "{line}")) == nests[accepted..]
    expect taxa_in(release_of("2027-03-02")) == List.filled(40, "kea")
  })
}

// What a subscriber is doing as the stop comes.
table Habit | sends: Text {
  listening | ""
  mid_line  | `{"type":"subscribe",`
  asking    | "{subscribe_request("a", `,"taxon":"tui"`)}\n".repeat(50)
  replaying | "{replay_request("2027-01-01")}\n"
}

table Pace  | sync: Duration {
  quick     | 1ms
  slow      | 30ms
  very_slow | 400ms
}

type Millis = Int where 0 <= it <= 120
type Walk = List<Bool> where it.size <= 5  // whether each sighting is a kea, or else a tui
type Walks = List<Walk> where it.size <= 3

data Stop {
  walks: Walks,  // Each is sent at once, by a volunteer of its own.
  after: Millis,
  release_after: Millis?,
  disk: Pace,
  habit: Habit,
  are_behind: Bool,  // The subscribers are owed more than their sockets hold, and are late to read.
}

// Each sighting has its number as its key and its note.
fn walk_requests(walk: Walk, walker: Int) -> List<Text> {
  List.filled_by(walk.size, at => {
    request = if walk[at] { a_kea } else { a_tui }
    keyed(request.replace("nest 12", "{walker}.{at}"), "{walker}.{at}")
  })
}

test "whenever a stop comes, subscribers hear just what was accepted or released" (stop: Stop)
    with scenarios {
  with_holding_server(() => {
    for request in [a_kea, todays_kakapo] { publish(request) }
    backlog = if stop.are_behind { 30 } else { 0 }
    long_kaka = sighting("kaka").replace("by the hut", "x".repeat(3500))
    _ = exchange("volunteer", "{long_kaka}\n".repeat(backlog))
    for walker in 0..stop.walks.size { _ = sign_in("{walker}", "ann") }
    if stop.release_after is some(ms) {
      jump_to("2027-03-01", "23:59:59")
      wait(1s - Duration.from_ms(ms))
    }

    scenarios.set_disk_fault(:slow(stop.disk.sync), optional: true)
    (replies, heard, _) = tasks.all(
      () => tasks.map_index(stop.walks.size, walker => {
        hear_to_the_end(
          "{walker}",
          walk_requests(stop.walks[walker], walker).map(it => "{it}\n").join(""),
        )
      }),
      () => tasks.map_index(2, at => {
        if stop.are_behind { wait(1s) }
        hear_to_the_end(["public", "ranger"][at], stop.habit.sends)
      }),
      () => {
        wait(Duration.from_ms(stop.after))
        stop_within(5s)
      },
    )

    (public, ranger) = (taxa_in(heard[0].join("\n")), notes_in(heard[1]))
    var tui_count = 0, kea_count = 1
    for walker, walk in stop.walks {
      accepted = replies[walker].size
      expect replies[walker].all(reply => reply == ok)
      expect ranger.filter(note => note.starts_with("{walker}."))
        == List.filled_by(accepted, at => "{walker}.{at}")
      tui_count += walk[..accepted].count(is_kea => not is_kea)
      kea_count += walk[..accepted].count(is_kea => is_kea)
    }

    released = scenarios.stored_rows("released").size
    expect ranger.count(note => note == "nest 12") == 1 + backlog
    expect public.count(taxon => taxon == "kaka") == backlog
    expect public.count(taxon => taxon == "tui") == tui_count
    expect heard[0].count(line => line == blurred_kea) == released
    if stop.release_after is none { expect released == 0 }

    // The requests that weren't answered had no effect, and the kakapo is still held.
    scenarios.set_disk_fault(:ok)
    jump_to("2027-03-02", "12:00:00")
    restart()
    expect taxa_in(release_of("2027-03-03")) == List.filled(kea_count - released, "kea")
    expect replay("public").count("kea") == kea_count
  })
}

test "a stop while a release is being saved loses nothing, even with nobody connected"
    with scenarios {
  with_holding_server(() => {
    publish(a_kea)
    for name in ["volunteer", "ranger", "public"] { scenarios.close(name) }
    jump_to("2027-03-01", "23:59:59.9")
    scenarios.set_disk_fault(:slow(500ms))
    wait(200ms)
    stop_within(5s)
    scenarios.set_disk_fault(:ok)
    scenarios.start([])
    expect replay("public") == as_replay(blurred_kea)
  })
}
