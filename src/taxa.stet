// The species tree. A taxon is a species, or a group such as "parrots".
part proofs/taxa

import json { Json }

// One spelling for each name, so that "Kea" can't be a second, unprotected kea.
pub type Name = Text
  where 1 <= it.size <= 100 and it.bytes.all(byte => byte is 'a'..='z' | '0'..='9' | '-'),
    "must be 1 to 100 lower-case letters, digits and hyphens"

// A part of the tree, as the policy file gives it and as clients are shown it.
pub data Branch is Json { name: Name, members: List<Branch> = [] }

// True if `name` is this branch, or is listed under it at any depth.
pub spec fn Branch.lists(self, name: Str) -> Bool {
  @name == name or any member in @members { member.lists(name) }
}

// True if this branch, or one under it, is called `group` and lists `name`.
pub spec fn Branch.lists_within(self, name: Str, group: Str) -> Bool {
  (@name == group and @lists(name)) or any member in @members { member.lists_within(name, group) }
}

// `lineage` has a number for each group that the taxon is in, from the largest down, and then the
// taxon's own.
pub type Taxon { pub readonly name: Text, pub readonly lineage: List<Int> }

// True if this is `group` itself, or a member of it at any depth.
pub fn Taxon.is_within(self, group: Taxon) -> Bool { @lineage.starts_with(group.lineage) }

// True if something identified as this could be in `other`. A "parrots" might be a kea.
pub fn Taxon.might_be(self, other: Taxon) -> Bool { @is_within(other) or other.is_within(self) }

pub type Tree { pub readonly roots: List<Branch>, by_name: Map<Text, Taxon> }
  claim are_indexed(@by_name, [], @roots)
  claim every name: Text {
    if @by_name.has(name) {
      any root in @roots { root.lists(name) }
    }
  }

pub data RepeatedName { name: Text }

pub fn Tree.new(roots: [Branch]) -> Tree {
  claim if succeeds { result.roots == roots }

  var by_name = Map<Text, Taxon>()
  add_members(edit by_name, [], roots)
  Tree { roots: copy roots, by_name }
}

fn add_members(edit by_name: Map<Text, Taxon>, group_lineage: [Int], members: [Branch]) {
  claim if succeeds { extends(by_name, old by_name) }
  claim if succeeds { are_indexed(by_name, group_lineage, members) }
  claim if succeeds {
    every name: Text {
      if by_name.has(name) {
        (old by_name).has(name) or any member in members { member.lists(name) }
      }
    }
  }

  for position, member in members {
    invariant extends(by_name, old by_name)

    // Names are only ever added, so the earlier members stay as they were.
    invariant are_indexed(by_name, group_lineage, members[..position])

    if by_name.has(member.name) { fail RepeatedName { name: member.name } }
    spec before = by_name
    lineage = group_lineage + [position]
    by_name[member.name] = Taxon { name: member.name, lineage }
    add_members(edit by_name, lineage, member.members)
    proof stay_indexed(before, by_name, group_lineage, members[..position])
  }
}

pub fn Tree.find(self, name: Str) -> read Taxon? { @by_name.get(name) }

pub proof fn a_tree_has_just_the_names_that_are_listed(tree: Tree, name: Text) {
  claim (tree.find(name) is not none) == any root in tree.roots { root.lists(name) }
  claim if tree.find(name) is some(taxon) { taxon.name == name }

  prove every position, root in tree.roots {
    if root.lists(name) { tree.by_name.get(name) is some(taxon) and taxon.name == name }
  } by {
    lineage_leads_to_its_branch(tree.by_name, [], tree.roots, position, name)
  }
}

// The other modules' claims speak of `is_within`. This ties it to the tree in the policy file.
pub proof fn a_taxon_is_within_just_the_groups_that_list_it(
  tree: Tree,
  name: Text,
  group_name: Text,
) {
  claim if tree.find(name) is some(taxon) and tree.find(group_name) is some(group) {
    taxon.is_within(group) == any root in tree.roots { root.lists_within(name, group_name) }
  }

  if tree.by_name.has(name) and tree.by_name.has(group_name) {
    lineages_follow_the_listing(tree.by_name, [], tree.roots, name, group_name)
    listing_follows_the_lineages(tree.by_name, [], tree.roots, name, group_name)
  }
}
