part of series

spec fn key_of(tree: Tree, id: Int, rules: Rules) -> (Id, Text)? {
  opaque
  folder = try tree.folders.get(id)
  label = try read_label(folder.name, rules)
  (folder.parent, label.shape)
}

spec fn is_member(
  tree: Tree,
  fills: [Fill],
  key: (Id, Text),
  member: Member,
  rules: Rules,
) -> Bool {
  key_of(tree, member.id, rules) == key
    and read_label(tree.folders[member.id].name, rules)?.position == member.position
    and member.fill == (fills.get(member.id) else :empty)
}

spec fn is_ascending(positions: [Position]) -> Bool {
  every i in 0..positions.size {
    every j in 0..i { positions[j] <= positions[i] }
  }
}

proof fn follows_if_first(members: [Member], earlier: Position, next: Position?, later: Member) {
  require members.has(later)
  require if next is some(first) {
    earlier < first and any member in members { member.position == first }
  }

  require every member in members {
    member.position <= earlier or (next is some(first) and first <= member.position)
  }

  claim follows(members, earlier, later.position) == (next == later.position)
}
