// A sighting, and the version of it that an audience may see.
import ./dates { Period }
import ./places { Area }
import ./protections { Audience, Level, Occurrence, Protection, level_for }
import ./taxa { Taxon }

pub data Notes { public_note: Text? = none, ranger_note: Text? = none, observer: Text? = none }

pub data Sighting { seen: Occurrence, notes: Notes }

// Only this module makes one. It has no id or serial number, which would tell two equal ones apart.
pub type View {
  pub readonly taxon: Taxon,
  pub readonly level: Level,
  pub readonly area: Area,
  pub readonly period: Period,
  pub readonly notes: Notes,
}
  // A note can name the place, and an observer's other sightings can show where they were that day.
  claim @level is :exact or @notes == Notes {}

pub View is Equal

pub fn blur(sighting: Sighting, all: [Protection], audience: Audience) -> View {
  claim result.taxon == sighting.seen.taxon
  claim result.level == level_for(all, sighting.seen, audience)
  claim result.area == result.level.grid.cell(sighting.seen.place)
  claim result.period == result.level.span.period(sighting.seen.date)
  claim if audience is :public {
    result.notes.ranger_note is none and result.notes.observer is none
  }

  // An exact version loses none of the notes that its audience may see.
  claim if result.level is :exact {
    result.notes.public_note == sighting.notes.public_note
      and (if audience is :rangers { result.notes == sighting.notes })
  }

  level = level_for(all, sighting.seen, audience)
  View { ..blur_to(sighting.seen, level), notes: visible_notes(sighting.notes, level, audience) }
}

// The version at a level that has already been decided, with no notes.
pub fn blur_to(seen: Occurrence, level: Level) -> View {
  View {
    taxon: seen.taxon,
    level,
    area: level.grid.cell(seen.place),
    period: level.span.period(seen.date),
    notes: Notes {},
  }
}

fn visible_notes(notes: Notes, level: Level, audience: Audience) -> Notes {
  if level is not :exact { return Notes {} }
  match audience {
    :public => Notes { public_note: notes.public_note }
    :rangers => notes
  }
}

// Someone who knows the whole policy still can't narrow a blurred sighting down. Any sighting of
// that taxon, anywhere in the cell, on any day of the period and with any notes, looks the same.
pub proof fn a_blurred_sighting_could_be_anywhere_in_its_cell(
  sighting: Sighting,
  other: Sighting,
  all: [Protection],
  audience: Audience,
) {
  spec view = blur(sighting, all, audience)

  require view.level is not :exact
  require other.seen.taxon == view.taxon
  require view.area.has(other.seen.place) and view.period.has(other.seen.date)

  claim blur(other, all, audience) == view
}

// This doesn't go by the order of the levels. Every place and day that a protection should leave
// possible is still possible in what's shown.
pub proof fn nobody_sees_more_than_a_protection_allows(
  sighting: Sighting,
  all: [Protection],
  audience: Audience,
  protection: Protection,
  other: Occurrence,
) {
  spec view = blur(sighting, all, audience)
  spec level = if audience is :rangers { protection.blur.rangers } else { protection.blur.public }

  require all.has(protection) and protection.covers(sighting.seen)

  claim if level.grid.cell(sighting.seen.place).has(other.place) { view.area.has(other.place) }
  claim if level.span.period(sighting.seen.date).has(other.date) { view.period.has(other.date) }
}

// So neither can reach the public under another name, or by changing anything else.
pub proof fn the_public_version_ignores_the_rangers_note_and_the_observer(
  sighting: Sighting,
  other: Sighting,
  all: [Protection],
) {
  require other.seen == sighting.seen and other.notes.public_note == sighting.notes.public_note

  claim blur(other, all, :public) == blur(sighting, all, :public)
}
