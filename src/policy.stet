// Reads the charity's policy file. Its sensitive taxa, seasons and sites all become protections.
import json { Json }
import ./dates { Season }
import ./places { Area, Point }
import ./protections { Levels, Occurrence, Protection, level_for }
import ./schedule { Hold }
import ./taxa { Branch, Taxon, Tree }

data PolicyFile {
  taxa: List<Branch>,
  bounds: Bounds?,
  hold: Hold?,
  sensitive: List<SensitiveEntry> = [],
  seasons: List<SeasonEntry> = [],
  sites: List<SiteEntry> = [],
}

PolicyFile is Json { null_is_none = false }  // A null mustn't turn the bounds or the hold off.

pub type PolicyArea = Area
  where not it.goes_the_long_way(),
    "goes halfway round the globe or more, so it may have its west and east swapped"

pub type Bounds = List<PolicyArea> where not it.is_empty(), "can't be empty"

data SensitiveEntry { taxon: Text, blur: Levels }
data SeasonEntry { taxon: Text, months: Season, blur: Levels }

// The name is only for whoever edits the file.
data SiteEntry { name: Text, area: PolicyArea, taxon: Text?, months: Season?, blur: Levels }

pub type Policy {
  pub readonly tree: Tree,
  pub readonly bounds: Bounds?,
  pub readonly hold: Hold?,
  pub readonly protections: List<Protection>,
}

pub fn Policy.is_in_bounds(self, place: Point) -> Bool {
  @bounds is not some(areas) or areas.any(area => area.has(place))
}

// It has the file's tree, bounds and hold, and one protection for each entry, which says just what
// that entry does.
spec fn Policy.follows(self, file: PolicyFile) -> Bool {
  first_season = file.sensitive.size
  first_site = first_season + file.seasons.size
  @tree.roots == file.taxa
    and @bounds == file.bounds
    and @hold == file.hold
    and @protections.size == first_site + file.sites.size
    and (every at, entry in file.sensitive {
      says(@protections[at], @tree, entry.blur, entry.taxon, none, none)
    })
    and (every at, entry in file.seasons {
      says(@protections[first_season + at], @tree, entry.blur, entry.taxon, entry.months, none)
    })
    and (every at, entry in file.sites {
      says(@protections[first_site + at], @tree, entry.blur, entry.taxon, entry.months, entry.area)
    })
}

spec fn says(
  protection: Protection,
  tree: Tree,
  blur: Levels,
  taxon: Text?,
  months: Season?,
  area: Area?,
) -> Bool {
  has_that_taxon = match taxon {
    some(name) => protection.taxon is some(its) and tree.find(name) is some(named) and its == named
    none => protection.taxon is none
  }

  has_that_taxon
    and protection.blur == blur
    and protection.season == months
    and protection.site == area
}

pub data InvalidPolicy { reason: Text }

pub fn parse(text: [u8]) -> Policy fails InvalidPolicy {
  claim if succeeds {
    json.decode_strict<PolicyFile>(text) returns file and result.follows(file)
  }

  // This is strict, because a misspelled field would otherwise leave something unprotected.
  file = json.decode_strict<PolicyFile>(text) catch e { fail InvalidPolicy { reason: "{e}" } }
  from_file(file)
}

fn from_file(file: PolicyFile) -> Policy fails InvalidPolicy {
  claim if succeeds { result.follows(file) }
  claim if succeeds and file.bounds is some(areas) {
    every site in file.sites {
      any area in areas { area.overlaps(site.area) }
    }
  }

  tree = Tree.new(file.taxa) catch e {
    fail InvalidPolicy { reason: "{e.name} is in the tree twice" }
  }

  var all = List<Protection>()
  for entry in file.sensitive {
    all.push(Protection { blur: entry.blur, taxon: look_up(tree, entry.taxon) })
  }

  for entry in file.seasons {
    all.push(Protection {
      blur: entry.blur,
      taxon: look_up(tree, entry.taxon),
      season: entry.months,
    })
  }

  for entry in file.sites {
    taxon = entry.taxon.map(name => look_up(tree, name))
    all.push(Protection { blur: entry.blur, taxon, season: entry.months, site: entry.area })
  }

  if file.bounds is some(areas)
      and file.sites.first_where(site => not areas.any(area => area.overlaps(site.area)))
        is some(stray) {
    fail InvalidPolicy { reason: "the site {stray.name} is out of bounds" }
  }

  Policy { tree, bounds: file.bounds, hold: file.hold, protections: all }
}

fn look_up(tree: Tree, name: Str) -> Taxon {
  tree.find(name) else fail InvalidPolicy { reason: "{name} isn't in the tree" }
}

// One of the two is listed within the other in the file's tree.
spec fn PolicyFile.relates(self, name: Text, other: Text) -> Bool {
  any root in @taxa {
    root.lists_within(name, other) or root.lists_within(other, name)
  }
}

spec fn Policy.blurs_at_least(self, seen: Occurrence, blur: Levels) -> Bool {
  level_for(@protections, seen, :public).is_at_least(blur.public)
    and level_for(@protections, seen, :rangers).is_at_least(blur.rangers)
}

// In the file's own terms: an entry protects its taxon, that taxon's members at any depth, and a
// sighting that's identified only to a group above it.
pub proof fn no_entry_goes_unheeded(file: PolicyFile, policy: Policy, seen: Occurrence) {
  spec name = seen.taxon.name

  require policy.follows(file)
  require policy.tree.find(name) is some(taxon) and seen.taxon == taxon

  claim every at, entry in file.sensitive {
    if file.relates(name, entry.taxon) { policy.blurs_at_least(seen, entry.blur) }
  } by {
    is_heeded(file, policy, seen, at, entry.taxon)
  }

  claim every at, entry in file.seasons {
    if file.relates(name, entry.taxon) and entry.months.has(seen.date.month) {
      policy.blurs_at_least(seen, entry.blur)
    }
  } by {
    is_heeded(file, policy, seen, file.sensitive.size + at, entry.taxon)
  }

  claim every at, entry in file.sites {
    if (if entry.taxon is some(other) { file.relates(name, other) })
        and (if entry.months is some(months) { months.has(seen.date.month) })
        and entry.area.has(seen.place) {
      policy.blurs_at_least(seen, entry.blur)
    }
  } by {
    is_heeded(file, policy, seen, file.sensitive.size + file.seasons.size + at, entry.taxon)
  }
}

// The same for one protection, whose taxon is called `name`.
proof fn is_heeded(file: PolicyFile, policy: Policy, seen: Occurrence, at: Int, name: Text?) {
  require 0 <= at < policy.protections.size and policy.tree.roots == file.taxa

  spec protection = policy.protections[at]

  require policy.tree.find(seen.taxon.name) is some(taxon) and seen.taxon == taxon
  require says(protection, policy.tree, protection.blur, name, protection.season, protection.site)

  claim if (if name is some(other) { file.relates(seen.taxon.name, other) })
      and (if protection.season is some(season) { season.has(seen.date.month) })
      and (if protection.site is some(site) { site.has(seen.place) }) {
    policy.blurs_at_least(seen, protection.blur)
  }

  if name is some(other) {
    taxa.a_taxon_is_within_just_the_groups_that_list_it(policy.tree, seen.taxon.name, other)
    taxa.a_taxon_is_within_just_the_groups_that_list_it(policy.tree, other, seen.taxon.name)
  }
}
