// A normal stop finishes what has begun, and loses no sighting.
import tasks
import server/scenarios { wait }
import ../main { restart, stop_within, with_holding_server, with_server }
import ./support/calendar { jump_to, release_of }
import ./support/clients {
  exchange, gather_audience, hear_to_the_end, publish, receive, replay, send, sign_in,
}
import ./support/messages {
  a_kea, a_tui, already_published, as_replay, blurred_kea, keyed, ok, replay_request, sighting,
  subscribe_request, taxa_in, taxa_request, todays_kakapo,
}

fn notes_in(heard: [Text]) -> List<Text> {
  heard.filter_map(line => line.cut_text(`"ranger_note":"`).1.map(rest => "{rest.cut('"').0}"))
}

test "a shutdown doesn't wait for an idle client" with scenarios {
  with_server(() => {
    gather_audience()
    _ = send("a", taxa_request)
    stop_within(1s)
  })
}

test "a stop during an upload loses no nest, and the rest can be resent" with scenarios {
  nests = List.filled_by(40, at => "nest {at + 1}")
  requests = nests.map(nest => keyed(a_kea.replace("nest 12", nest), nest) + "\n").join("")
  with_holding_server(() => {
    (replies, heard, public, _) = tasks.all(
      () => hear_to_the_end("volunteer", requests),
      () => hear_to_the_end("ranger"),
      () => hear_to_the_end("public"),
      () => {
        scenarios.wait_for(1s, () => scenarios.stored_rows("held").size >= 5)
        stop_within(1s)
      },
    )
    accepted = replies.size
    expect accepted >= 5 and replies.all(reply => reply == ok)
    expect notes_in(heard) == nests[..accepted] and public == []

    restart()
    expect exchange("volunteer", requests).lines()
      == List.filled_by(40, at => if at < accepted { already_published } else { ok })
    expect notes_in(receive("ranger").lines().map(line => "{line}")) == nests[accepted..]
    expect taxa_in(release_of("2027-03-02")) == List.filled(40, "kea")
  })
}

test "a stop while a release is being saved loses nothing, even with nobody connected"
    with scenarios {
  with_holding_server(() => {
    publish(a_kea)
    for name in ["volunteer", "ranger", "public"] { scenarios.close(name) }
    jump_to("2027-03-01", "23:59:59.9")
    scenarios.set_disk_fault(:slow(500ms))
    wait(200ms)
    stop_within(5s)
    scenarios.set_disk_fault(:ok)
    scenarios.start([])
    expect replay("public") == as_replay(blurred_kea)
  })
}

// ## A stop at any moment

// What a subscriber is doing as the stop comes.
table Habit | sends: Text {
  listening | ""
  mid_line  | `{"type":"subscribe",`
  asking    | "{subscribe_request("a", `,"taxon":"tui"`)}\n".repeat(50)
  replaying | "{replay_request("2027-01-01")}\n"
}

table Pace  | sync: Duration {
  quick     | 1ms
  slow      | 30ms
  very_slow | 400ms
}

type Millis = Int where 0 <= it <= 120
type Walk = List<Bool> where it.size <= 5  // whether each sighting is a kea, or else a tui
type Walks = List<Walk> where it.size <= 3

data Stop {
  walks: Walks,  // Each is sent at once, by a volunteer of its own.
  after: Millis,
  release_after: Millis?,
  disk: Pace,
  habit: Habit,
  are_behind: Bool,  // The subscribers are owed more than their sockets hold, and are late to read.
}

// Each sighting has its number as its key and its note.
fn walk_requests(walk: Walk, walker: Int) -> List<Text> {
  List.filled_by(walk.size, at => {
    request = if walk[at] { a_kea } else { a_tui }
    keyed(request.replace("nest 12", "{walker}.{at}"), "{walker}.{at}")
  })
}

test "whenever a stop comes, subscribers hear just what was accepted or released" (stop: Stop)
    with scenarios {
  with_holding_server(() => {
    for request in [a_kea, todays_kakapo] { publish(request) }
    backlog = if stop.are_behind { 30 } else { 0 }
    long_kaka = sighting("kaka").replace("by the hut", "x".repeat(3500))
    _ = exchange("volunteer", "{long_kaka}\n".repeat(backlog))
    for walker in 0..stop.walks.size { _ = sign_in("{walker}", "ann") }
    if stop.release_after is some(ms) {
      jump_to("2027-03-01", "23:59:59")
      wait(1s - Duration.from_ms(ms))
    }

    scenarios.set_disk_fault(:slow(stop.disk.sync), optional: true)
    (replies, heard, _) = tasks.all(
      () => tasks.map_index(stop.walks.size, walker => {
        hear_to_the_end(
          "{walker}",
          walk_requests(stop.walks[walker], walker).map(it => "{it}\n").join(""),
        )
      }),
      () => tasks.map_index(2, at => {
        if stop.are_behind { wait(1s) }
        hear_to_the_end(["public", "ranger"][at], stop.habit.sends)
      }),
      () => {
        wait(Duration.from_ms(stop.after))
        stop_within(5s)
      },
    )

    (public, ranger) = (taxa_in(heard[0].join("\n")), notes_in(heard[1]))
    var tui_count = 0, kea_count = 1
    for walker, walk in stop.walks {
      accepted = replies[walker].size
      expect replies[walker].all(reply => reply == ok)
      expect ranger.filter(note => note.starts_with("{walker}."))
        == List.filled_by(accepted, at => "{walker}.{at}")
      tui_count += walk[..accepted].count(is_kea => not is_kea)
      kea_count += walk[..accepted].count(is_kea => is_kea)
    }

    released = scenarios.stored_rows("released").size
    expect ranger.count(note => note == "nest 12") == 1 + backlog
    expect public.count(taxon => taxon == "kaka") == backlog
    expect public.count(taxon => taxon == "tui") == tui_count
    expect heard[0].count(line => line == blurred_kea) == released
    if stop.release_after is none { expect released == 0 }

    // The requests that weren't answered had no effect, and the kakapo is still held.
    scenarios.set_disk_fault(:ok)
    jump_to("2027-03-02", "12:00:00")
    restart()
    expect taxa_in(release_of("2027-03-03")) == List.filled(kea_count - released, "kea")
    expect replay("public").count("kea") == kea_count
  })
}
