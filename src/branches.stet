// Gathers the hollow folders into whole branches, and ranks them.
part proofs/branches

import ./causes
import ./rules { Rules }
import ./staying { Reason }
import ./tree { Id, Tree, top }

// `clicks` is how many folders someone would open to learn that there's nothing in the branch.
pub data Branch { root: Id, clicks: Int, litter_count: Int }

// `small_count` is how many branches were left out for offering too few clicks.
pub data Findings { branches: List<Branch>, small_count: Int, reasons: List<Reason?> }

pub spec fn is_listed(tree: Tree, branches: [Branch], id: Int) -> Bool {
  any branch in branches { tree.is_within(id, branch.root) }
}

// Whether someone who browses the branch at `root` opens this folder. They open a cache, but go no
// deeper.
pub spec fn is_opened(tree: Tree, id: Int, root: Int) -> Bool {
  decreases max(id, 0)

  if id == root or not 0 < id < tree.folders.size { return id == root }

  parent = tree.folders[id].parent
  not tree.folders[parent].facts.is_cache and is_opened(tree, parent, root)
}

pub spec fn clicks_in(tree: Tree, root: Int) -> Int {
  range_list(0, tree.folders.size).count(id => is_opened(tree, id, root))
}

// Whether each subfolder of a kept folder is kept too, if it offers too few clicks to be a branch.
pub spec fn keeps_the_small(tree: Tree, kept: [Bool], min_clicks: Int) -> Bool {
  kept.size == tree.folders.size and every id, folder in tree.folders {
    if kept[folder.parent] and clicks_in(tree, id) < min_clicks { kept[id] }
  }
}

pub fn find(tree: Tree, rules: Rules, min_clicks: Int = 1) -> Findings {
  // A listed branch has no content, unreadable part, keep marker or mount point, at any depth.
  claim every id, folder in tree.folders {
    if is_listed(tree, result.branches, id) { id != top and not folder.facts.forbid_listing() }
  }

  // A folder that a keep rule, a marker or a series spares isn't listed, nor is any subfolder of
  // it.
  claim every id in 0..tree.folders.size {
    if causes.is_on_purpose(tree, id, rules) { not is_listed(tree, result.branches, id) }
  }

  // No link that survives, even in a branch that's left out, needs any part of a listed branch.
  claim every id, folder in tree.folders {
    is_listed(tree, result.branches, id)
      or every need in folder.needs { not is_listed(tree, result.branches, need.folder) }
  }

  // No branch lies inside another, or is listed twice.
  claim every i, inner in result.branches {
    every j, outer in result.branches { i == j or not tree.is_within(inner.root, outer.root) }
  }

  // A folder stays only for a cause: every choice of folders that keeps the rules has to keep it.
  // So links that would only need each other spare nothing.
  claim every kept: List<Bool> {
    if causes.is_enough(tree, kept, rules)
        and (min_clicks <= 1 or keeps_the_small(tree, kept, min_clicks)) {
      every id in 0..kept.size { kept[id] or is_listed(tree, result.branches, id) }
    }
  }

  // Every folder with no reason to stay is in a listed branch.
  claim result.reasons.size == tree.folders.size
  claim every id, reason in result.reasons {
    is_listed(tree, result.branches, id) == (reason is none)
  }

  // A branch offers one click for each folder that someone would open.
  claim every branch in result.branches { branch.clicks == clicks_in(tree, branch.root) }

  // A branch with too few clicks is never listed.
  claim every branch in result.branches { branch.clicks >= min_clicks }

  // Leaving those out lists no new folder, and changes no reason that a folder already had.
  claim every id, reason in staying.reasons(tree, rules) {
    reason is none or result.reasons[id] == reason
  }

  // A minimum of one click leaves nothing out.
  claim if min_clicks <= 1 { result.reasons == staying.reasons(tree, rules) }

  // The most clicks come first, and ties are in the order of the walk.
  claim every i in 1..result.branches.size {
    (first, second) = (result.branches[i - 1], result.branches[i])
    first.clicks > second.clicks or (first.clicks == second.clicks and first.root < second.root)
  }

  measured = measure(tree)
  is_small = measured.map(branch => branch.clicks < min_clicks)
  reasons = staying.spread(tree, staying.reasons(tree, rules), is_small)
  spec plain = staying.reasons(tree, rules)
  spec plain_kept = plain.map(reason => reason is not none)
  prove if min_clicks <= 1 { reasons == plain } by {
    prove staying.is_closed_over_small(tree, plain_kept, is_small)
  }

  var branches = gather(tree, measured, reasons)
  branches.sort_by(branch => -branch.clicks)  // Ties stay in the order of the walk.
  prove every id in 0..reasons.size { is_listed(tree, branches, id) == (reasons[id] is none) } by {
    listed_means_hollow(tree, reasons, branches, id)
  }

  small_count = measured.count(branch => {
    reasons[branch.root] is some(:small)
      and reasons[tree.folders[branch.root].parent] is not some(:small)
  })

  Findings { branches, small_count, reasons }
}

fn gather(tree: Tree, measured: [Branch], reasons: [Reason?]) -> List<Branch> {
  require reasons.size == tree.folders.size
  proved require is_measured(tree, measured)
  claim lists_the_roots(tree, reasons, result)
  claim every branch in result { branch.clicks == clicks_in(tree, branch.root) }
  claim every i, a in result {
    every j, b in result { i >= j or a.root < b.root }
  }

  measured.filter(branch => {
    reasons[branch.root] is none and reasons[tree.folders[branch.root].parent] is not none
  })
}

// Returns the branch that begins at each folder, whether it's hollow or not.
fn measure(tree: Tree) -> List<Branch> {
  claim is_measured(tree, result)
  claim every branch in result { branch.clicks >= 1 }

  var branches = List.filled_by(tree.folders.size, root => {
    Branch { root, clicks: 1, litter_count: tree.folders[root].facts.litter_count }
  })

  for id in reverse 1..branches.size {
    invariant every root, branch in branches {
      branch.root == root and branch.clicks == clicks_so_far(tree, root, id) and branch.clicks >= 1
    }

    prove every root in 0..branches.size {
      clicks_so_far(tree, root, id)
        == clicks_so_far(tree, root, id + 1)
          + if passes_clicks(tree, id, root) { clicks_so_far(tree, id, id + 1) } else { 0 }
    } by {
      clicks_pass_up(tree, id, root)
    }

    parent = tree.folders[id].parent
    branches[parent].litter_count += branches[id].litter_count

    // Nobody browses a cache, and some have a folder for each picture.
    if not tree.folders[parent].facts.is_cache { branches[parent].clicks += branches[id].clicks }
  }

  prove every root in 0..branches.size {
    clicks_so_far(tree, root, 1) == clicks_in(tree, root)
  } by {
    all_clicks_at_last(tree, root)
  }

  branches
}

spec fn is_measured(tree: Tree, measured: [Branch]) -> Bool {
  measured.size == tree.folders.size
    and every id, branch in measured { branch.root == id and branch.clicks == clicks_in(tree, id) }
}

spec fn is_root(tree: Tree, reasons: [Reason?], id: Int) -> Bool {
  0 <= id < reasons.size
    and reasons.size == tree.folders.size
    and reasons[id] is none
    and reasons[tree.folders[id].parent] is not none
}

spec fn lists_the_roots(tree: Tree, reasons: [Reason?], branches: [Branch]) -> Bool {
  (every branch in branches { is_root(tree, reasons, branch.root) })
    and every id in 0..reasons.size {
      if is_root(tree, reasons, id) {
        any branch in branches { branch.root == id }
      }
    }
}
