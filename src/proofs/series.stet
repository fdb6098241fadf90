part of series

spec fn key_of(tree: Tree, id: Int, rules: Rules) -> (Id, Text)? {
  opaque
  folder = try tree.folders.get(id)
  label = try read_label(folder.name, rules)
  (folder.parent, label.shape)
}

spec fn is_member(
  tree: Tree,
  fills: [Fill],
  key: (Id, Text),
  member: Member,
  rules: Rules,
) -> Bool {
  key_of(tree, member.id, rules) == key
    and read_label(tree.folders[member.id].name, rules)?.place == member.place
    and member.fill == (fills.get(member.id) else :empty)
}

spec fn is_ascending(positions: [Position]) -> Bool {
  every i in 0..positions.size {
    every j in 0..i { positions[j] <= positions[i] }
  }
}

proof fn follows_if_first(
  members: [Member],
  order: Order,
  earlier: Position,
  next: Position?,
  later: Member,
) {
  require members.has(later)
  require if next is some(first) {
    earlier < first and any member in members { member.position(order) == first }
  }

  require every member in members {
    member.position(order) <= earlier or (next is some(first) and first <= member.position(order))
  }

  claim follows(members, order, earlier, later.position(order)) == (next == later.position(order))
}

proof fn earliest_if_first(members: [Member], start: Position?, member: Member) {
  require if start is some(first) {
    any other in members { other.fill is :empty and other.place.usual == first }
  }

  require every other in members {
    other.fill is not :empty or (start is some(first) and first <= other.place.usual)
  }

  claim (start is not some(first) or member.place.usual <= first)
    == has_no_empty_before(members, member)
}
