// Which sightings are held, what's saved of them, and who hears of them meanwhile.
import server/scenarios { wait }
import ../main { with_holding_server, with_server }
import ./support/clients {
  exchange, gather_audience, publish, publish_backlog, publish_many, publish_walk, receive, replay,
  send, sign_in,
}
import ./support/messages { a_kea, exact_kea, is_error, ok, sighting, taxa_in }

test "rangers hear a whole walk at once, and the public only its exact sightings" with scenarios {
  with_holding_server(() => {
    publish_walk()
    heard = receive("ranger")
    expect taxa_in(heard) == ["tui", "kea", "kaka"] and heard.lines()[1] == exact_kea
    expect taxa_in(receive("public")) == ["tui", "kaka"]
  })
}

test "with neither a hold nor a folder, the public hears a whole walk at once" with scenarios {
  with_server(() => {
    gather_audience()
    publish_walk()
    expect taxa_in(receive("public")) == ["tui", "kea", "kaka"]
    expect replay("public", "2027-01-01") == ok
    expect is_error(replay("public", "2027-01-01", `,"taxon":"moa"`), "unknown_taxon")
  })
}

test "only the public's version of a held sighting is written to disk" with scenarios {
  with_holding_server(() => {
    _ = sign_in("volunteer", "rewi")
    publish_walk()
    publish(sighting("kakapo"))

    // Those days are 2026-11-01 and 2026-10-01.
    expect scenarios.stored_rows("held").map(row => row.value) == [
      `{"corner":{"lat":-43,"lon":171.5},"first_day":20758,"taxon":"kea","level":"district"}`,
      `{"corner":{"lat":-43,"lon":171},"first_day":20727,"taxon":"kakapo","level":"region"}`,
    ]
    expect scenarios.count_writes_containing("kakapo") > 0
    for secret in ["by the hut", "nest 12", "rewi", "tui"] {
      expect scenarios.count_writes_containing(secret) == 0
    }
  })
}

test "held sightings don't put a slow client of the public any further behind" with scenarios {
  with_holding_server(() => {
    owed = publish_backlog()
    publish_many(101, a_kea)
    expect receive("public") == owed.join("\n")
  })
}

// ## A slow or failing disk

test "with a full disk, nobody hears a sighting that should be held" with scenarios {
  with_holding_server(() => {
    scenarios.set_disk_fault(:full)
    expect is_error(send("volunteer", a_kea), "not_saved")
    publish(sighting("tui"))
    for name in ["public", "ranger"] { expect taxa_in(receive(name)) == ["tui"] }

    scenarios.set_disk_fault(:ok)
    wait(10s)
    publish(a_kea)
    expect scenarios.stored_rows("held").size == 1
  })
}

test "a sighting that may have been saved gets no reply, though earlier requests do"
    with scenarios {
  with_holding_server(() => {
    scenarios.set_disk_fault(:error)
    requests = ["tui", "kea", "kaka"].map(taxon => sighting(taxon))
    expect send("volunteer", requests.join("\n")) == "{ok}[closed]"
    for name in ["public", "ranger"] { expect taxa_in(receive(name)) == ["tui"] }
  })
}

test "a held sighting's ok doesn't wait for the saves after it" with scenarios {
  with_holding_server(() => {
    publish(a_kea)
    scenarios.set_disk_fault(:slow(700ms))
    expect exchange("volunteer", "{a_kea}\n".repeat(3)) == ok
  })
}
