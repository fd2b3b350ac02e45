// The species tree. A taxon is a species, or a group such as "parrots".
import json { Json }

// One spelling for each name, so that "Kea" can't be a second, unprotected kea.
pub type Name = Text
  where 1 <= it.size <= 100 and it.bytes.all(byte => byte is 'a'..='z' | '0'..='9' | '-'),
    "must be 1 to 100 lower-case letters, digits and hyphens"

// A part of the tree, as the policy file gives it and as clients are shown it.
pub data Branch is Json { name: Name, members: List<Branch> = [] }

// `lineage` has a number for each group that the taxon is in, from the largest down, and then the
// taxon's own.
pub type Taxon { pub readonly name: Text, pub readonly lineage: List<Int> }

// True if this is `group` itself, or a member of it at any depth.
pub fn Taxon.is_within(self, group: Taxon) -> Bool { @lineage.starts_with(group.lineage) }

// True if something identified as this could be in `other`. A "parrots" might be a kea.
pub fn Taxon.might_be(self, other: Taxon) -> Bool { @is_within(other) or other.is_within(self) }

pub type Tree { pub readonly roots: List<Branch>, by_name: Map<Text, Taxon> = Map() }

pub data RepeatedName { name: Text }

pub fn Tree.new(roots: [Branch]) -> Tree {
  var tree = Tree { roots: copy roots }
  tree.add_members([], roots)
  tree
}

fn Tree.add_members(edit self, group_lineage: [Int], members: [Branch]) {
  for position, member in members {
    if @by_name.has(member.name) { fail RepeatedName { name: member.name } }
    lineage = group_lineage + [position]
    @by_name[member.name] = Taxon { name: member.name, lineage }
    @add_members(lineage, member.members)
  }
}

pub fn Tree.find(self, name: Str) -> read Taxon? { @by_name.get(name) }
