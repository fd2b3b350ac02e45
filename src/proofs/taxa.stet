// Lemmas that tie the lineages in a Tree to the branches that it was made from.
part of taxa

// Each of `members` is there under its name, with its group's lineage followed by its position. The
// same goes for their members, all the way down.
spec fn are_indexed(by_name: Map<Text, Taxon>, group_lineage: [Int], members: [Branch]) -> Bool {
  every position, member in members {
    by_name.get(member.name) is some(taxon)
      and taxon.name == member.name
      and taxon.lineage == group_lineage + [position]
      and are_indexed(by_name, group_lineage + [position], member.members)
  }
}

spec fn extends(larger: Map<Text, Taxon>, smaller: Map<Text, Taxon>) -> Bool {
  every name: Text {
    if smaller.has(name) { larger.get(name) == smaller.get(name) }
  }
}

proof fn stay_indexed(
  before: Map<Text, Taxon>,
  after: Map<Text, Taxon>,
  group_lineage: [Int],
  members: [Branch],
) {
  require are_indexed(before, group_lineage, members), extends(after, before)

  claim are_indexed(after, group_lineage, members)

  prove every position, member in members {
    are_indexed(after, group_lineage + [position], member.members)
  } by {
    stay_indexed(before, after, group_lineage + [position], member.members)
  }
}

proof fn lineage_leads_to_its_branch(
  by_name: Map<Text, Taxon>,
  group_lineage: [Int],
  members: [Branch],
  position: Int,
  name: Text,
) {
  require are_indexed(by_name, group_lineage, members)
  require 0 <= position < members.size and members[position].lists(name)

  claim by_name.get(name) is some(taxon)
    and taxon.name == name
    and (group_lineage + [position]).is_prefix_of(taxon.lineage)

  lineage = group_lineage + [position]
  prove every at, member in members[position].members {
    if member.lists(name) {
      by_name.get(name) is some(taxon)
        and taxon.name == name
        and lineage.is_prefix_of(taxon.lineage)
    }
  } by {
    lineage_leads_to_its_branch(by_name, lineage, members[position].members, at, name)
  }
}

spec fn descends_from(by_name: Map<Text, Taxon>, name: Text, group_name: Text) -> Bool {
  by_name.get(name) is some(taxon)
    and by_name.get(group_name) is some(group)
    and group.lineage.is_prefix_of(taxon.lineage)
}

proof fn lineages_follow_the_listing(
  by_name: Map<Text, Taxon>,
  group_lineage: [Int],
  members: [Branch],
  name: Text,
  group_name: Text,
) {
  require are_indexed(by_name, group_lineage, members)

  claim every position, member in members {
    if member.lists_within(name, group_name) { descends_from(by_name, name, group_name) }
  } by {
    if member.lists(name) {
      lineage_leads_to_its_branch(by_name, group_lineage, members, position, name)
    }

    lineages_follow_the_listing(
      by_name,
      group_lineage + [position],
      member.members,
      name,
      group_name,
    )
  }
}

proof fn listing_follows_the_lineages(
  by_name: Map<Text, Taxon>,
  group_lineage: [Int],
  members: [Branch],
  name: Text,
  group_name: Text,
) {
  require are_indexed(by_name, group_lineage, members)
  require any member in members { member.lists(name) }

  claim every position, member in members {
    if member.lists(group_name) and descends_from(by_name, name, group_name) {
      member.lists_within(name, group_name)
    }
  } by {
    // Both lineages have this position next, so both names are under this member.
    lineage_leads_to_its_branch(by_name, group_lineage, members, position, group_name)
    prove every at, other in members {
      if other.lists(name) { at == position }
    } by {
      lineage_leads_to_its_branch(by_name, group_lineage, members, at, name)
    }

    // If the group is further down, so is the name, whose lineage is at least as long.
    if member.name != group_name {
      lineage = group_lineage + [position]
      prove every at, inner in member.members {
        if inner.lists(group_name) { member.name != name }
      } by {
        lineage_leads_to_its_branch(by_name, lineage, member.members, at, group_name)
      }

      listing_follows_the_lineages(by_name, lineage, member.members, name, group_name)
    }
  }
}
