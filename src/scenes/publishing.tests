// Who may publish, and which sightings are refused.
import server/scenarios { move_clock }
import ../main { Launch, with_server }
import ../samples
import ./models/blurring { Kind }
import ./support/clients {
  gather_audience, publish, receive, send, send_at_once, sign_in, subscribe,
}
import ./support/messages { a_kea, blurred_kea, degrees, exact_kea, is_error, ok, sighting, square }

test "volunteers and rangers can publish, and the public can't" with scenarios {
  with_server(() => {
    expect subscribe("public") == ok
    expect is_error(send("a", a_kea), "not_signed_in")
    _ = sign_in("a", each("ann", "rewi"))
    expect send("a", a_kea) == ok
    expect receive("public") == blurred_kea
  })
}

test "a faulty sighting is refused and reaches nobody, and the connection carries on"
    with scenarios {
  (request, code) = each(
    (sighting("moa"), "unknown_taxon"),
    (sighting("kea", lat: "171.5", lon: "-42.9"), "bad_request"),
    (sighting("kea", lat: "-42.9451234"), "bad_request"),
    (sighting("kea", lat: "1e400"), "bad_request"),
    (sighting("kea", date: "2026-02-29"), "bad_request"),
    (sighting("kea", date: "2027-03-02"), "future_date"),
    (sighting("kea", date: "9999-12-31"), "future_date"),
    (a_kea.replace("ranger_note", "note"), "bad_request"),
    (a_kea.replace(`"place"`, `"taxon":"tui","place"`), "bad_request"),
    (a_kea.replace(`"lon"`, `"lat":-41,"lon"`), "bad_request"),
    (`{"type":"shout"}`, "bad_request"),
  )
  with_server(() => {
    _ = sign_in("a", "ann")
    _ = sign_in("ranger", "rewi")
    for name in ["public", "ranger"] { expect subscribe(name) == ok }
    expect is_error(send("a", request), code)
    expect send("a", a_kea) == ok
    expect receive("public") == blurred_kea
    expect receive("ranger") == exact_kea
  })
}

test "a date is accepted once it has begun in the Chatham Islands" with scenarios {
  with_server(() => {
    _ = sign_in("a", "ann")
    move_clock(70m)
    expect is_error(send("a", sighting("kea", date: "2027-03-02")), "future_date")
    move_clock(6m)
    expect send("a", sighting("kea", date: "2027-03-02")) == ok
  })
}

test "a note can't pass for another message" with scenarios {
  with_server(() => {
    _ = sign_in("a", "ann")
    _ = subscribe("b")
    _ = send("a", sighting("tui").replace("by the hut", `kōkako?\"}\n{`))
    expect receive("b").ends_with(`"to":"2026-11-14"},"public_note":"kōkako?\"}\n{"}`)
  })
}

test "sightings that are published at once reach everyone once, in one order" with scenarios {
  with_server(() => {
    for name in ["0", "1", "2"] { _ = sign_in(name, "ann") }
    for name in ["a", "b"] { _ = subscribe(name) }
    requests = ["tui", "kaka", "korora"].map(taxon => sighting(taxon))
    replies = simulate(only: [], () => send_at_once(requests))
    expect replies == [ok, ok, ok]

    heard = receive("a")
    expect receive("b") == heard and heard.lines().size == 3
    expect ["tui", "kaka", "korora"].all(taxon => heard.count(taxon) == 1)
  })
}

// ## Bounds

test "a black robin that has lost a minus sign is refused, and reaches nobody" with scenarios {
  with_server(() => {
    gather_audience()
    for (lat, lon) in [("-44.345", "176.175"), ("44.345", "-176.175")] {
      reply = send("volunteer", sighting("black-robin", lat, lon))
      for name in ["public", "ranger"] { expect receive(name) == "" }
      expect is_error(reply, "out_of_bounds")
    }

    publish(sighting("black-robin", "-44.345", "-176.175"))
    expect receive("public").contains(`"taxon":"black-robin","blur":"district"`)
    expect receive("ranger").contains(`"taxon":"black-robin","blur":"exact"`)
  })
}

test "bounds include their edges, and don't trim a cell" with scenarios {
  with_server(() => {
    gather_audience()
    for (lat, lon) in [("-33.999999", "178.7"), ("-34.0", "178.700001")] {
      expect is_error(send("volunteer", sighting("kakapo", lat, lon)), "out_of_bounds")
    }

    publish(sighting("kakapo", "-34.0", "178.7"))
    expect receive("public")
      == `{"type":"sighting","taxon":"kakapo","blur":"region",`
        + `"area":{"south":-34.000000,"west":178.000000,"north":-33.000001,"east":178.999999},`
        + `"dates":{"from":"2026-10-01","to":"2026-12-31"}}`
  })
}

test "the other refusals come before out_of_bounds, and a subscription can be anywhere"
    with scenarios {
  with_server(() => {
    gather_audience()
    expect is_error(send("volunteer", sighting("moa", "0", "0")), "unknown_taxon")
    expect is_error(send("volunteer", sighting("tui", "0", "0", "2999-01-01")), "future_date")
    expect is_error(send("public", sighting("tui", "0", "0")), "not_signed_in")
    expect subscribe("public", "far", `,"area":{"south":-1,"west":-1,"north":1,"east":1}`) == ok
    expect receive("ranger") == ""
  })
}

test "without bounds, any place is accepted" with scenarios {
  with_server(Launch { policy: samples.policy_file_without_bounds() }, () => {
    gather_audience()
    publish(sighting("tui", "0", "0"))
    for name in ["public", "ranger"] {
      expect receive(name).contains(`"blur":"exact",` + square(0, 0, 1))
    }
  })
}

// ## A model of the bounds

// The example's bounds, as south, west, north and east.
const model_bounds: List<(Int, Int, Int, Int)> = [
  (-41_700_000, 172_000_000, -34_000_000, 178_700_000),
  (-48_100_000, 166_300_000, -40_400_000, 174_500_000),
  (-44_500_000, -177_000_000, -43_500_000, -175_700_000),
]

fn is_in_model_bounds(lat: Int, lon: Int) -> Bool {
  model_bounds.any(((south, west, north, east)) => south <= lat <= north and west <= lon <= east)
}

type Percent = Int where -100 <= it <= 115
type Along = before_start | start | part_way(Percent) | end | after_end

fn Along.between(self, start: Int, end: Int) -> Int {
  match self {
    :before_start => start - 1
    :start => start
    :part_way(percent) => start + (end - start) * percent / 100
    :end => end
    :after_end => end + 1
  }
}

test "a sighting is heard only from within the bounds, whatever its signs" (
  kind: Kind,
  northward: Along,
  eastward: Along,
) with scenarios {
  with_server(() => {
    gather_audience()
    for (south, west, north, east) in model_bounds {
      var accepted = 0
      for (lat_sign, lon_sign) in [(1, 1), (1, -1), (-1, 1), (-1, -1)] {
        lat = lat_sign * northward.between(south, north)
        lon = lon_sign * eastward.between(west, east)
        reply = send("volunteer", sighting(kind.name, degrees(lat), degrees(lon)))
        heard = ["public", "ranger"].map(name => receive(name).lines().size)
        if is_in_model_bounds(lat, lon) {
          accepted += 1
          expect reply == ok and heard == [1, 1]
        } else {
          expect heard == [0, 0]
          expect reply
            == `{"type":"error","code":"out_of_bounds",`
              + `"reason":"that place is out of bounds, so check its minus signs"}`
        }
      }

      expect accepted <= 1  // So a wrong sign always takes a place out of these bounds.
    }
  })
}
