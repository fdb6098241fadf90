// Decides which folders have to stay, and why. Every other folder is hollow.
import ./tree { Id, Tree, top }

pub type Reason =
  | surveyed  // It's the top, and what depends on that can't be seen from inside it.
  | content
  | unreadable
  | above_staying

// Returns each folder's reason to stay, or none if it's hollow.
pub fn reasons(tree: Tree) -> List<Reason?> { spread(tree, own_reasons(tree)) }

fn own_reasons(tree: Tree) -> List<Reason?> {
  List.filled_by(tree.folders.size, id => own_reason(tree, id))
}

fn own_reason(tree: Tree, id: Id) -> Reason? {
  facts = tree.folders[id].facts
  if facts.is_unreadable { return :unreadable }
  if facts.has_content { return :content }
  if id == top { return :surveyed }
  none
}

// Gives a reason to every folder that a staying folder depends on.
fn spread(tree: Tree, own: [Reason?]) -> List<Reason?> {
  var found = copy own
  for id in reverse 0..found.size {
    parent = tree.folders[id].parent
    if found[id] is not none and found[parent] is none { found[parent] = :above_staying }
  }

  found
}
