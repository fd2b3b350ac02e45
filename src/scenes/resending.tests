// A sighting with a key is published just once, however often it's resent.
import codec
import net
import sha256
import server/scenarios { wait }
import ../main {
  Owner, holding_policy, plain_policy, restart, tokens_file, unprotected_policy,
  with_holding_server, with_server, with_small_server,
}
import ./models/keys { Label, Remembered }
import ./support/calendar { days_after, jump_to, release_of }
import ./support/clients {
  connect, expect_repeat, gather_audience, publish, publish_many, receive, replay, send,
  send_at_once, sign_in, sign_in_with,
}
import ./support/messages {
  a_kea, a_tui, already_published, another_kea, is_last_error, signed_in, as_replay, blurred_kea,
  exact_kea, is_error, keyed, ok, report, sighting, sign_in_request, square, taxa_in, todays_kakapo,
  todays_korora, token_of,
}

test "a key belongs to one token, and refuses any other sighting under it" with scenarios {
  with_holding_server(() => {
    more_tokens = "bo 1 token-of-bo-0123456789\nann 1 token-of-phone-0123456789\n"
    scenarios.write_file("tokens.txt", tokens_file + more_tokens)
    restart()
    for request in [keyed(a_tui, "a"), keyed(a_tui, "A"), a_tui, a_tui] { publish(request) }
    for owner in ["bo", "phone"] {
      _ = sign_in("volunteer", owner)
      publish(keyed(a_tui, "a"))
    }

    _ = sign_in("volunteer", "ann")
    expect_repeat(keyed(a_kea, "a"))
    for name in ["public", "ranger"] { expect taxa_in(receive(name)) == List.filled(6, "tui") }
    expect release_of("2027-03-02") == ""
  })
}

test "a key stays with its token when that's renamed and listed by its hash, which is no token"
    with scenarios {
  digits = codec.hex(sha256.sha256(token_of("ann")))
  with_holding_server(() => {
    publish(keyed(another_kea, "1"))
    scenarios.write_file("tokens.txt", "anne 1 sha256:{digits}\n")
    scenarios.close("volunteer")
    scenarios.start([])
    expect sign_in("volunteer", "ann") == signed_in("anne", "volunteer")
    expect_repeat(keyed(another_kea, "1"))
    for token in [digits, "sha256:{digits}"] {
      expect is_last_error(sign_in_with("guesser", token), "wrong_token")
    }
  })
}

test "a key has 1 to 64 bytes, and is compared exactly" with scenarios {
  with_holding_server(() => {
    for key in ["", "x".repeat(65), "ō".repeat(33), `\ud800`] {
      expect is_error(send("volunteer", keyed(a_tui, key)), "bad_request")
    }

    keys: List<Text> = ["x".repeat(64), "ō".repeat(32), "ō", `o\u0304`, "o", "o ", `o\u0000`]
    for key in keys { publish(keyed(a_tui, key)) }
    for key in keys + [`\u006f`] { expect_repeat(keyed(a_tui, key)) }
    publish_many(2, keyed(a_tui, "").replace(`""`, "null"))
    expect receive("public").lines().size == keys.size + 2
  })
}

test "the other refusals come before already_published, and don't use up a key" with scenarios {
  faults: List<(Text, Str)> = [
    (sighting("kea", lat: "42.945123"), "out_of_bounds"),
    (sighting("kea", date: "2027-11-14"), "future_date"),
    (sighting("kea", date: "2027-02-29"), "bad_request"),
    (sighting("moa"), "unknown_taxon"),
  ]
  valid = each(a_kea, a_tui)
  with_holding_server(() => {
    for reply in [ok, already_published] {
      for (request, code) in faults {
        expect is_error(send("volunteer", keyed(request, "1")), code)
      }

      expect is_error(send("public", keyed(a_kea, "1")), "not_signed_in")
      expect send("volunteer", keyed(valid, "1")) == reply
      _ = receive("public")
    }
  })
}

test "no message carries a key, even a faulty one" with scenarios {
  request = keyed(a_tui, "7531")
  with_holding_server(() => {
    replies = [
      request,
      request,
      keyed(a_kea, "7531 again"),
      keyed(a_tui, "7531".repeat(17)),
      keyed(request, "7531"),
      request.replace(`"7531"`, "7531"),
      request.replace(`"7531"`, `["7531"]`),
      request.replace(`"key"`, `"kee"`),
      request.replace(`7531"`, "7531"),
    ].map(line => send("volunteer", line))
    heard = [receive("ranger"), receive("public"), release_of("2027-03-02"), replay("ranger")]
    for text in replies + heard { expect text.contains("type") and not text.contains("7531") }
  })
}

test "neither a key nor its token is written to disk" with scenarios {
  with_holding_server(() => {
    publish(keyed(a_kea, "nest by the hut"))
    publish(keyed(a_tui, "exact sighting"))

    // This was worked out in Python. If it changes, the keys on disk are no longer recognized.
    digest = "6c365db1c6948bb78e84fb3b3e53d89e18f074b6279e79bc6e2bca0001b4945f"
    fingerprint = codec.from_hex(digest) else panic("that's hex")
    numbers = fingerprint.map(byte => "{Int(byte)}").join(",")
    expect scenarios.stored_rows("keys").map(row => row.value) == ["[{numbers}]"]
    for secret in ["nest", "exact sighting", "token-of"] {
      expect scenarios.count_writes_containing(secret) == 0
    }
  })
}

// ## How long a key lasts

test "without a hold, a key is remembered until the server stops" with scenarios {
  with_server(() => {
    gather_audience()
    publish(keyed(a_kea, "1"))
    expect_repeat(keyed(a_kea, "1"))
    expect receive("public") == blurred_kea and receive("ranger") == exact_kea

    restart(plain_policy)
    publish(keyed(a_kea, "1"))
    expect receive("public") == blurred_kea and receive("ranger") == exact_kea
  })
}

test "only the latest keys of sightings that weren't held are remembered" with scenarios {
  with_small_server(() => {
    _ = sign_in("volunteer", "ann")
    for number in 1..=300 { publish(keyed(a_tui, "{number}")) }
    publish(a_tui)
    expect_repeat(keyed(a_tui, "1"))
    publish(keyed(a_tui, "301"))
    expect_repeat(keyed(a_tui, "2"))
    publish(keyed(a_tui, "1"))
  })
}

test "a resend isn't heard again, and a held sighting's key outlasts its release and a power cut"
    with scenarios {
  requests = [keyed(a_kea, "1"), keyed(a_tui, "2")]
  with_holding_server(() => {
    for request in requests { publish(request) }
    scenarios.close("volunteer")
    _ = sign_in("volunteer", "ann")
    for request in requests { expect_repeat(request) }
    expect_repeat(keyed(a_tui, "1"))
    expect taxa_in(receive("ranger")) == ["kea", "tui"]
    expect taxa_in(receive("public")) == ["tui"]
    expect release_of("2027-03-02") == blurred_kea

    jump_to("2027-03-02", "00:01:00")
    scenarios.power_loss()
    restart()
    expect_repeat(keyed(a_kea, "1"))
    expect release_of("2027-03-03") == ""
    expect replay("public") == as_replay(blurred_kea)
    publish(keyed(a_tui, "2"))
    for name in ["public", "ranger"] { expect taxa_in(receive(name)) == ["tui"] }
  })
}

test "a resend is recognized under a stricter policy, or one that wouldn't hold it" with scenarios {
  district = square(-41_300_000, 174_700_000, 100_000)
  local = square(-41_290_000, 174_750_000, 10_000)
  outcomes: List<(Text, Str, Text)> = [
    (
      holding_policy.replace(`"taxon": "reptiles"`, `"taxon": "penguins"`),
      "2027-04-08",
      report("korora", "district", district, "2027-03-01", "2027-03-31"),
    ),
    (
      unprotected_policy.replace("kea", "korora"),
      "2027-03-09",
      report("korora", "local", local, "2027-03-01", "2027-03-01"),
    ),
  ]
  (policy_text, date, line) = each(outcomes)
  with_holding_server(() => {
    publish(keyed(todays_korora, "1"))
    restart(policy_text)
    expect_repeat(keyed(todays_korora, "1"))
    expect release_of(date) == line
    expect release_of("2027-07-08") == "" and receive("ranger") == ""
  })
}

test "a full ledger still recognizes a resend, and forgets only its oldest key" with scenarios {
  with_holding_server(() => {
    publish(keyed(a_tui, "exact"))
    for number in 1..=300 { publish(keyed(a_kea, "{number}")) }
    expect_repeat(keyed(a_kea, "1"))
    expect is_error(send("volunteer", keyed(a_kea, "301")), "not_saved")
    for name in ["public", "ranger"] { _ = receive(name) }

    expect release_of("2027-03-02").lines().size == 300
    publish(a_kea)
    expect_repeat(keyed(a_kea, "1"))
    publish(keyed(a_kea, "301"))
    expect_repeat(keyed(a_kea, "2"))
    publish(keyed(a_kea, "1"))
    expect_repeat(keyed(a_tui, "exact"))
    expect scenarios.stored_rows("keys").size == 300
  })
}

// ## Resending at once

test "of the sightings that are sent at once with one key, just one is published" with scenarios {
  taxa = each("kea kea kea", "kea tui tuatara", "tui kaka kea").words().list()
  with_holding_server(() => {
    for i in 0..3 { _ = sign_in("{i}", "ann") }
    requests = taxa.map(taxon => keyed(sighting(taxon), "1"))
    replies = simulate(only: [], () => send_at_once(requests))
    expect replies.sorted() == [already_published, already_published, ok]

    winner = taxa[replies.find(ok) else panic("one got ok")]
    expect taxa_in(receive("ranger")) == [winner]
    expect taxa_in(receive("public") + release_of("2027-03-02")) == [winner]
  })
}

test "a resend waits for its own key's save, and other keys don't" with scenarios {
  with_holding_server(() => {
    publish(a_kea)
    for name in ["first", "resend"] { _ = sign_in(name, "ann") }
    scenarios.set_disk_fault(:slow(5s))
    expect send("first", keyed(a_kea, "1")) == ""
    expect send("resend", keyed(each(a_kea, a_tui), "1")) == ""
    publish(keyed(a_tui, "2"))
    scenarios.close("first")
    wait(5s)
    expect receive("resend") == already_published
    expect taxa_in(receive("ranger")) == ["kea", "tui", "kea"]
  })
}

test "a sighting that can't be saved leaves its key to one that was sent at the same time"
    with scenarios {
  with_holding_server(max_held: 1, () => {
    publish(a_kea)
    for i in 0..3 { _ = sign_in("{i}", "ann") }
    requests = [a_kea, a_kea, a_tui].map(request => keyed(request, "1"))
    replies = simulate(only: [], () => send_at_once(requests))
    expect replies[2] == ok and taxa_in(receive("public")) == ["tui"]
    for reply in replies[..2] {
      expect is_error(reply, "not_saved") or reply == already_published
    }
  })
}

// ## Resending after a failure

test "a full disk still recognizes a resend, and doesn't use up a key" with scenarios {
  with_holding_server(() => {
    publish(keyed(a_kea, "1"))
    scenarios.set_disk_fault(:full)
    for key in ["2", "2", "3"] {
      expect is_error(send("volunteer", keyed(a_kea, key)), "not_saved")
    }

    expect_repeat(keyed(a_kea, "1"))
    publish(keyed(a_tui, "3"))

    scenarios.set_disk_fault(:ok)
    wait(10s)
    publish(keyed(a_kea, "2"))
    expect scenarios.stored_rows("held").size == 2
  })
}

test "a key whose save is in doubt gets no reply until the disk can tell, and other keys do"
    with scenarios {
  (resend, taxon) = each((a_kea, "kea"), (a_tui, "tui"))
  with_holding_server(() => {
    publish(keyed(a_kea, "saved"))
    scenarios.set_disk_fault(:error)
    for request in [a_kea, resend, resend] {
      expect send("volunteer", keyed(request, "1")) == "[closed]"
      _ = sign_in("volunteer", "ann")
    }

    expect_repeat(keyed(resend, "saved"))
    for _ in 0..2 {
      expect is_error(send("volunteer", keyed(a_kea, "2")), "not_saved")
    }

    publish(keyed(sighting("kaka"), "2"))

    scenarios.set_disk_fault(:ok)
    wait(10s)
    publish(keyed(resend, "1"))
    expect_repeat(keyed(resend, "1"))
    expect taxa_in(receive("ranger")) == ["kea", "kaka", taxon]
  })
}

test "a save in doubt counts as accepted just if it's released" with scenarios {
  resend = keyed(each(a_kea, a_tui), "1")
  with_holding_server(() => {
    publish(sighting("korora"))
    scenarios.set_disk_fault(:error)
    expect send("volunteer", keyed(sighting("tuatara"), "1")) == "[closed]"
    _ = sign_in("volunteer", "ann")
    if each(false, true) { scenarios.kill() } else { scenarios.power_loss() }
    scenarios.set_disk_fault(:ok)
    restart()
    reply = send("volunteer", resend)
    expect reply == ok or reply == already_published

    scenarios.power_loss()
    restart()
    expect release_of("2027-03-02").contains("tuatara") == (reply == already_published)
  })
}

test "a sighting whose reply was lost in a power cut can be resent, and is released once"
    with scenarios {
  hourly_policy = holding_policy.replace("86400", "3600")
  request = keyed(todays_korora, "1")
  (pause, reply) = each((0ms, ok), (500ms, ok), (5s, already_published))
  with_holding_server(hourly_policy, () => {
    publish(keyed(todays_kakapo, "0"))
    scenarios.set_disk_fault(:slow(1s), optional: true)
    socket = connect()
    _ = Net.write(socket, "{sign_in_request(token_of("ann"))}\n{request}\n")
    wait(pause)
    scenarios.power_loss()
    scenarios.set_disk_fault(:ok)
    restart(hourly_policy)
    expect send("volunteer", request) == reply
    expect taxa_in(release_of("2027-03-09")) == ["korora"]
  })
}

test "whatever fails, resending until there's an answer publishes a sighting just once"
    with scenarios {
  with_holding_server(() => {
    publish(sighting("korora"))
    for i in 0..2 { _ = sign_in("{i}", "ann") }
    requests = [a_kea, a_kea].map(request => keyed(request, "1"))
    replies = simulate(() => send_at_once(requests))

    // This one would go out at once, so nothing but the key's check can stop it.
    _ = sign_in("newcomer", "ann")
    probe = send("newcomer", keyed(a_tui, "1"))
    expect probe == ok or probe == already_published
    if probe == ok {
      expect not replies.any(reply => reply.starts_with(ok) or reply.starts_with(already_published))
    }

    expect replies.count(reply => reply.starts_with(ok)) <= 1
    scenarios.power_loss()
    restart()
    if probe == already_published { expect_repeat(requests[0]) } else { publish(requests[0]) }
    expect taxa_in(release_of("2027-03-02")) == ["kea", "korora"]
  })
}

// ## A model of keys
// It has few keys and small limits, so that they're often repeated, forgotten and refused.

type Upload = send(Owner, Label?, is_kea: Bool) | stray(Owner, Label) | next_day | cut_power
type Uploads = List<Upload> where it.size <= 40

test "the server agrees with the model of keys" (uploads: Uploads) with scenarios {
  with_holding_server(max_held: 4, max_keys: 2, () => {
    var remembered = Remembered {}, held_count = 0, today = "2027-03-01"
    for upload in uploads + [Upload.next_day] {
      var public = List<Text>(), rangers = List<Text>()
      match upload {
        :send(owner, label, is_kea) => {
          _ = sign_in("volunteer", owner.name)
          taxon = if is_kea { "kea" } else { "tui" }
          request = label.map(it => keyed(sighting(taxon), "{it}")) else sighting(taxon)
          key = label.map(it => "{owner.name} {it}")
          if key is some(given) and remembered.has(given) {
            expect_repeat(request)
          } else if is_kea and held_count == 4 {
            expect is_error(send("volunteer", request), "not_saved")
          } else {
            publish(request)
            if key is some(given) { remembered.add(given, is_held: is_kea) }
            if is_kea { held_count += 1 } else { public.push(taxon) }
            rangers.push(taxon)
          }
        }
        :stray(owner, label) => {
          _ = sign_in("volunteer", owner.name)
          request = keyed(sighting("kea", lat: "42.945123"), "{label}")
          expect is_error(send("volunteer", request), "out_of_bounds")
        }
        :next_day => {
          today = days_after(today, 1)
          jump_to(today, "12:00:00")
          public = List.filled(held_count, "kea")
          held_count = 0
        }
        :cut_power => {
          scenarios.power_loss()
          restart()
          remembered.others = []
        }
      }

      expect taxa_in(receive("public")) == public and taxa_in(receive("ranger")) == rangers
    }
  })
}
