// Two servers that differ only in what's secret have to tell outsiders the same. The library's
// `two_worlds` doesn't compare raw connections, so this does.
import server/scenarios { checkpoint, wait }
import ../main { with_server }
import ./support/clients { send, sign_in, subscribe }
import ./support/messages { ok, sighting, sign_in_request, square, taxa_request }

data Secrets {
  colony: Str,  // the site's name and area, in one cell
  lat: Str,
  lon: Str,
  date: Str,
  note: Str,
  observer: Str,
  watched_by_ranger: Str,
}

const first_world = Secrets {
  colony: `"name":"North Bay","area":{"south":-45.872,"west":170.731,"north":-45.871,"east":170.733}`,
  lat: "-45.8715",
  lon: "170.732",
  date: "2026-11-14",
  note: "nest 12",
  observer: "ann",
  watched_by_ranger: "hoiho",
}

// Here the bird isn't even in the colony.
const second_world = Secrets {
  colony: `"name":"The Spit","area":{"south":-45.81,"west":170.79,"north":-45.81,"east":170.79}`,
  lat: "-45.9",
  lon: "170.7",
  date: "2026-11-30",
  note: "a longer note about another nest",
  observer: "rewi",
  watched_by_ranger: "tui",
}

// Restarts the server, and returns all that it tells a visitor and a volunteer who probe it. It
// has to log and print nothing.
fn outsiders_hear(secrets: Secrets) -> List<Text> {
  scenarios.write_file(
    "policy.json",
    `{"taxa":[{"name":"hoiho"},{"name":"tui"}],"sites":[{"taxon":"hoiho",`
      + `"blur":{"public":"district","rangers":"exact"},`
      + secrets.colony
      + `}]}`,
  )
  scenarios.start([])
  since = checkpoint()
  _ = sign_in("observer", secrets.observer)
  _ = sign_in("ranger", "rewi")
  expect subscribe("ranger", "secret", ",\"taxon\":\"{secrets.watched_by_ranger}\"") == ok

  hoiho =
    sighting("hoiho", secrets.lat, secrets.lon, secrets.date).replace("by the hut", secrets.note)
  on_nest = square(-45_871_500, 170_732_000, 1)
  probes: List<Text> = [
    taxa_request,
    `{"type":"sites"}`,
    `{"type":"subscribe","id":"a",` + on_nest + `}`,
    `{"type":"subscribe","id":"a","taxon":"North Bay"}`,
    `{"type":"subscribe","id":"a"}`,
    `{"type":"unsubscribe","id":"secret"}`,
    sighting("hoiho", "-45.8715", "170.732"),
    sighting("hoiho", "-45.8715", "170.732", "9999-11-14"),
    sighting("North Bay"),
    sign_in_request("ann"),
  ]
  var heard = List<Text>()
  heard.push(sign_in("volunteer", "ann"))
  for probe in probes {
    for request in [hoiho, sighting("tui")] {
      expect send("observer", request.replace("nest 12", secrets.note)) == ok
    }

    for outsider in ["visitor", "volunteer"] { heard.push(send(outsider, probe)) }
  }

  for name in ["ranger", "observer"] { scenarios.close(name) }
  wait(1s)
  expect since.log_lines() == [] and since.output() == ""
  heard
}

test "nothing that an outsider is told depends on a secret" with scenarios {
  with_server(() => {
    heard = outsiders_hear(first_world)
    expect heard == outsiders_hear(second_world)
    for part in [
      `"hoiho","blur":"district"`,
      `"tui","blur":"exact"`,
      "future_date",
      "wrong_token",
    ] {
      expect heard.any(text => text.contains(part))
    }
  })
}
