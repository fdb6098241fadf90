part of main

proof fn kept_whole(tree: Tree, id: Int, kept: Int, chosen_rules: Rules) {
  require 0 <= kept < tree.folders.size
  claim if tree.folders[kept].facts.is_kept_by_rule and tree.is_within(id, kept) {
    causes.is_on_purpose(tree, id, chosen_rules)
  }

  decreases max(id, 0)

  if 0 < id < tree.folders.size {
    kept_whole(tree, tree.folders[id].parent, kept, chosen_rules)
  }
}

proof fn within_outer(tree: Tree, inner: Int, id: Int) {
  claim every root: Int {
    if tree.is_within(inner, id) and tree.is_within(id, root) { tree.is_within(inner, root) }
  }

  decreases max(inner, 0)

  if 0 < inner < tree.folders.size { within_outer(tree, tree.folders[inner].parent, id) }
}
