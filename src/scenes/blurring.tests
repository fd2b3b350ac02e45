// Which version of a sighting each audience gets.
import server/scenarios
import ../main { Launch, with_server }
import ./models/blurring {
  Client, Day, DeepKind, Entries, Kind, Spot, check_version, model_blur, model_precision,
  policy_with, share_a_cell, sighting_at, strictest,
}
import ./support/clients { publish, receive, send, sign_in, subscribe, unsubscribe }
import ./support/messages { a_kea, blurred_kea, exact_kea, ok, sighting, square }

test "only rangers get the exact version of a breeding kea" with scenarios {
  with_server(() => {
    _ = sign_in("volunteer", "ann")
    _ = sign_in("ranger", "rewi")
    for name in ["public", "volunteer", "ranger"] { expect subscribe(name) == ok }
    expect send("volunteer", a_kea) == "{ok}\n{blurred_kea}"
    expect receive("public") == blurred_kea
    expect receive("ranger") == exact_kea

    // The role is looked at for each sighting, and not kept with the subscription.
    _ = sign_in("ranger", "ann")
    _ = send("volunteer", a_kea)
    expect receive("ranger") == blurred_kea
  })
}

test "a kakapo is blurred even for rangers, and found by an area across the meridian"
    with scenarios {
  with_server(() => {
    new_zealand = `,"area":{"south":-53,"west":165,"north":-29,"east":-175}`
    for name in ["public", "ranger"] { expect subscribe(name, fields: new_zealand) == ok }
    expect subscribe("chathams", fields: new_zealand.replace("165", "179")) == ok
    for name in ["a", "ranger"] { _ = sign_in(name, "rewi") }
    expect send("a", sighting("kakapo")) == ok
    expect receive("chathams") == ""
    expect receive("public")
      == `{"type":"sighting","taxon":"kakapo","blur":"region",`
        + `"area":{"south":-43.000000,"west":171.000000,"north":-42.000001,"east":171.999999},`
        + `"dates":{"from":"2026-10-01","to":"2026-12-31"}}`
    expect receive("ranger")
      == `{"type":"sighting","taxon":"kakapo","blur":"local",`
        + `"area":{"south":-42.950000,"west":171.560000,"north":-42.940001,"east":171.569999},`
        + `"dates":{"from":"2026-11-14","to":"2026-11-14"}}`
  })
}

test "a tiny area on the nest hears the same as one elsewhere in the cell" with scenarios {
  with_server(() => {
    on_nest = `,"area":{"south":-42.945123,"west":171.565432,"north":-42.945123,"east":171.565432}`
    expect subscribe("on", fields: on_nest) == ok
    expect subscribe("off", fields: `,"area":{"south":-43,"west":171.5,"north":-43,"east":171.5}`)
      == ok
    _ = sign_in("a", "ann")
    _ = send("a", a_kea)
    _ = send("a", sighting("kea", lat: "-42.91", lon: "171.51", date: "2026-11-01"))
    expect receive(each("on", "off")) == "{blurred_kea}\n{blurred_kea}"
  })
}

// ## Against the model

type Slot = first | second
data Interest { is_for_parrots: Bool, pinpoint: Spot? }
type Step = watch(Client, Slot, Interest) | unwatch(Client, Slot) | see(Kind, Spot, Day)
type Steps = List<Step> where it.size <= 24

fn check_delivery(client: Client, interests: [Interest], kind: Kind, spot: Spot, day: Day) {
  blur = model_blur(client, kind, spot, day)
  (size, _) = model_precision(blur, day)
  is_wanted = interests.any(interest => {
    (kind.is_parrot or not interest.is_for_parrots)
      and (interest.pinpoint is not some(pin) or share_a_cell(pin, spot, size))
  })

  heard = receive(client.name)
  expect heard.lines().size == if is_wanted { 1 } else { 0 }
  if is_wanted { check_version(heard, client, blur, kind.name, spot, day) }
}

fn watch(client: Client, slot: Slot, interest: Interest) {
  var fields = if interest.is_for_parrots { `,"taxon":"parrots"` } else { "" }
  if interest.pinpoint is some(pin) { fields.add(",{square(pin.lat, pin.lon, 1)}") }
  expect subscribe(client.name, slot.name, fields) == ok
}

fn check_against_model(steps: [Step]) {
  _ = sign_in("volunteer", "ann")
  _ = sign_in("ranger", "rewi")
  _ = sign_in("visitor", "ann")  // A volunteer hears what the public does, and is never idle.
  var watching = [Map<Slot, Interest>(), Map<Slot, Interest>()]
  for step in steps {
    match step {
      :watch(client, slot, interest) => {
        watch(client, slot, interest)
        watching[Int(client)][slot] = interest
      }
      :unwatch(client, slot) => {
        reply = unsubscribe(client.name, slot.name)
        expect (reply == ok) == (watching[Int(client)].swap_remove(slot) is not none)
      }
      :see(kind, spot, day) => {
        publish(sighting_at(kind.name, spot, day))
        for client in Client.all {
          check_delivery(client, watching[Int(client)].values(), kind, spot, day)
        }
      }
    }
  }
}

test "the server agrees with the model" (steps: Steps) with scenarios {
  with_server(() => check_against_model(steps))
}

test "the server agrees with the model on every kind, spot and day" with scenarios {
  everything = Interest { is_for_parrots: false, pinpoint: none }
  kind = each(Kind.all)
  var steps = Client.all.map(client => Step.watch(client, :first, everything))
  for spot in Spot.all {
    for day in Day.all { steps.push(:see(kind, spot, day)) }
  }

  with_server(() => check_against_model(steps))
}

test "the server agrees with the model on any policy" (entries: Entries, spot: Spot, day: Day)
    with scenarios {
  with_server(Launch { policy: policy_with(entries) }, () => {
    _ = sign_in("volunteer", "ann")
    _ = sign_in("ranger", "rewi")
    for client in Client.all { expect subscribe(client.name) == ok }
    for kind in DeepKind.all {
      publish(sighting_at(kind.name, spot, day))
      for client in Client.all {
        heard = receive(client.name)
        expect heard.lines().size == 1
        check_version(
          heard,
          client,
          strictest(entries, client, kind, spot, day).name,
          kind.name,
          spot,
          day,
        )
      }
    }
  })
}
