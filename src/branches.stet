// Gathers the hollow folders into whole branches, and ranks them.
import ./rules { Rules }
import ./staying { Reason }
import ./tree { Id, Tree }

// `clicks` is how many folders someone would open to learn that there's nothing in the branch.
pub data Branch { root: Id, clicks: Int, litter_count: Int }

pub data Findings { branches: List<Branch>, reasons: List<Reason?> }

pub fn find(tree: Tree, rules: Rules) -> Findings {
  reasons = staying.reasons(tree, rules)
  var branches = gather(tree, reasons)
  branches.sort_by(branch => -branch.clicks)  // Ties stay in the order of the walk.
  Findings { branches, reasons }
}

fn gather(tree: Tree, reasons: [Reason?]) -> List<Branch> {
  measure(tree).filter(branch => {
    reasons[branch.root] is none and reasons[tree.folders[branch.root].parent] is not none
  })
}

// Returns the branch that begins at each folder, whether it's hollow or not.
fn measure(tree: Tree) -> List<Branch> {
  var branches = List.filled_by(tree.folders.size, root => {
    Branch { root, clicks: 1, litter_count: tree.folders[root].facts.litter_count }
  })

  for id in reverse 1..branches.size {
    parent = tree.folders[id].parent
    branches[parent].litter_count += branches[id].litter_count

    // Nobody browses a cache, and some have a folder for each picture.
    if not tree.folders[parent].facts.is_cache { branches[parent].clicks += branches[id].clicks }
  }

  branches
}
