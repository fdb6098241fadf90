part of branches

proof fn listed_means_hollow(tree: Tree, reasons: [Reason?], branches: [Branch], id: Int) {
  require 0 <= id < reasons.size, reasons.size == tree.folders.size, reasons[top] is not none
  require every other in 0..reasons.size {
    if reasons[other] is not none { staying.is_supported(tree, reasons, other) }
  }

  require lists_the_roots(tree, reasons, branches)
  claim is_listed(tree, branches, id) == (reasons[id] is none)
  decreases id

  if id != top {
    listed_means_hollow(tree, reasons, branches, tree.folders[id].parent)
  }
}

// Whether the folder's click has reached `root`, once the folders from `done` on have passed their
// clicks to their parents.
spec fn has_reached(tree: Tree, id: Int, root: Int, done: Int) -> Bool {
  decreases max(id, 0)

  if id == root or not max(done, 1) <= id < tree.folders.size { return id == root }

  parent = tree.folders[id].parent
  not tree.folders[parent].facts.is_cache and has_reached(tree, parent, root, done)
}

spec fn clicks_so_far(tree: Tree, root: Int, done: Int) -> Int {
  opaque

  range_list(0, tree.folders.size).count(id => has_reached(tree, id, root, done))
}

spec fn passes_clicks(tree: Tree, id: Int, root: Int) -> Bool {
  0 < id < tree.folders.size
    and tree.folders[id].parent == root
    and not tree.folders[root].facts.is_cache
}

proof fn clicks_pass_up(tree: Tree, next: Int, root: Int) {
  require 0 < next < tree.folders.size, 0 <= root < tree.folders.size
  claim clicks_so_far(tree, root, next)
    == clicks_so_far(tree, root, next + 1)
      + if passes_clicks(tree, next, root) { clicks_so_far(tree, next, next + 1) } else { 0 }

  prove every id in 0..tree.folders.size {
    Int(has_reached(tree, id, root, next))
      == Int(has_reached(tree, id, root, next + 1))
        + Int(passes_clicks(tree, next, root) and has_reached(tree, id, next, next + 1))
  }
}

proof fn all_clicks_at_last(tree: Tree, root: Int) {
  claim clicks_so_far(tree, root, 1) == clicks_in(tree, root)

  prove every id in 0..tree.folders.size {
    has_reached(tree, id, root, 1) == is_opened(tree, id, root)
  }
}
