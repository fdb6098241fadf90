part of staying

proof fn enough_covers_own(tree: Tree, kept: [Bool], own: [Reason?], rules: Rules) {
  require causes.is_enough(tree, kept, rules), own.size == tree.folders.size
  require every id in 1..own.size { (own[id] is not none) == has_own_cause(tree, id, rules) }
  claim covers(kept, own)

  prove every root in 0..kept.size {
    every id in 0..kept.size {
      if kept[id] and tree.is_within(id, root) { kept[root] }
    }
  }
}

proof fn within_parent(tree: Tree, inner: Int, id: Int) {
  require 0 <= id < tree.folders.size
  claim if tree.is_within(inner, id) { tree.is_within(inner, tree.folders[id].parent) }
  decreases max(inner, 0)

  if 0 < inner < tree.folders.size { within_parent(tree, tree.folders[inner].parent, id) }
}

// What passes from each folder to its parent reaches every folder above it.
proof fn reaches_up(tree: Tree, is_set: [Bool], id: Int, root: Int) {
  require is_set.size == tree.folders.size, 0 <= id < is_set.size, 0 <= root < is_set.size
  require every other in 0..is_set.size { is_set[tree.folders[other].parent] or not is_set[other] }
  claim if is_set[id] and tree.is_within(id, root) { is_set[root] }
  decreases id

  if id != top { reaches_up(tree, is_set, tree.folders[id].parent, root) }
}
