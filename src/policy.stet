// Reads the charity's policy file. Its three lists all become protections.
import json { Json }
import ./dates { Season }
import ./places { Area }
import ./protections { Levels, Protection }
import ./taxa { Branch, Taxon, Tree }

data PolicyFile is Json {
  taxa: List<Branch>,
  sensitive: List<SensitiveEntry> = [],
  seasons: List<SeasonEntry> = [],
  sites: List<SiteEntry> = [],
}

data SensitiveEntry { taxon: Text, blur: Levels }
data SeasonEntry { taxon: Text, months: Season, blur: Levels }

// The name is only for whoever edits the file.
data SiteEntry { name: Text, area: Area, taxon: Text?, months: Season?, blur: Levels }

pub type Policy { pub readonly tree: Tree, pub readonly protections: List<Protection> }

pub data InvalidPolicy { reason: Text }

pub fn parse(text: [u8]) -> Policy fails InvalidPolicy {
  // This is strict, because a misspelled field would otherwise leave something unprotected.
  file = json.decode_strict<PolicyFile>(text) catch e { fail InvalidPolicy { reason: "{e}" } }
  tree = Tree.new(file.taxa) catch e {
    fail InvalidPolicy { reason: "{e.name} is in the tree twice" }
  }

  var all = List<Protection>()
  for entry in file.sensitive {
    all.push(Protection { blur: entry.blur, taxon: look_up(tree, entry.taxon) })
  }

  for entry in file.seasons {
    all.push(Protection {
      blur: entry.blur,
      taxon: look_up(tree, entry.taxon),
      season: entry.months,
    })
  }

  for entry in file.sites {
    taxon = entry.taxon.map(name => look_up(tree, name))
    all.push(Protection { blur: entry.blur, taxon, season: entry.months, site: entry.area })
  }

  Policy { tree, protections: all }
}

fn look_up(tree: Tree, name: Str) -> Taxon {
  tree.find(name) else fail InvalidPolicy { reason: "{name} isn't in the tree" }
}
