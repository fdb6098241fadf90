part of series

spec fn key_of(tree: Tree, id: Int, rules: Rules) -> (Id, Text)? {
  opaque
  folder = try tree.folders.get(id)
  label = try read_label(folder.name, rules)
  (folder.parent, label.shape)
}

spec fn is_member(
  tree: Tree,
  is_filled: [Bool],
  key: (Id, Text),
  member: Member,
  rules: Rules,
) -> Bool {
  key_of(tree, member.id, rules) == key
    and read_label(tree.folders[member.id].name, rules)?.position == member.position
    and member.is_filled == (is_filled.get(member.id) == true)
}

spec fn is_latest(members: [Member], latest: Position) -> Bool {
  (any member in members { member.is_filled and member.position == latest })
    and every member in members { not member.is_filled or member.position <= latest }
}

proof fn after_latest(members: [Member], latest: Position, position: Position) {
  require is_latest(members, latest)
  claim is_after_filled(members, position) == (position > latest)
}

proof fn next_after_latest(
  members: [Member],
  latest: Position,
  next: Position,
  position: Position,
) {
  require is_latest(members, latest),
    next > latest,
    any member in members { member.position == next }
  require every member in members { member.position >= next or member.position <= latest }
  claim is_next(members, position) == (latest < position <= next)

  after_latest(members, latest, position)
}
