// Says when a folder has cause to stay, as SPEC.md, README.md and NOTES.md do, for claims to use.
import ./rules { Rules }
import ./series { Fill }
import ./tree { Tree, top }

pub spec fn has_content(tree: Tree, root: Int) -> Bool {
  any id, folder in tree.folders { folder.facts.has_content and tree.is_within(id, root) }
}

pub spec fn has_unreadable_part(tree: Tree, root: Int) -> Bool {
  any id, folder in tree.folders { folder.facts.is_unreadable and tree.is_within(id, root) }
}

pub spec fn fills(tree: Tree) -> [Fill] {
  range_list(0, tree.folders.size).map(id => {
    if has_content(tree, id) {
      Fill.filled
    } else if has_unreadable_part(tree, id) {
      Fill.unknown
    } else {
      Fill.empty
    }
  })
}

// Whether a keep rule, a marker or a series spares the folder with all its subfolders.
pub spec fn is_spared_whole(tree: Tree, id: Int, rules: Rules) -> Bool {
  opaque

  folder = tree.folders.get(id) else return false
  folder.facts.is_kept_by_rule
    or (folder.facts.has_marker and not has_content(tree, id))
    or series.is_awaited(tree, fills(tree), id, rules)
}

// Whether the folder, or one above it, is spared whole.
pub spec fn is_on_purpose(tree: Tree, id: Int, rules: Rules) -> Bool {
  decreases max(id, 0)

  is_spared_whole(tree, id, rules)
    or (0 < id < tree.folders.size and is_on_purpose(tree, tree.folders[id].parent, rules))
}

// Whether keeping just these folders keeps the top, each folder that has a cause of its own, and
// all that a kept folder depends on.
pub spec fn is_enough(tree: Tree, kept: [Bool], rules: Rules) -> Bool {
  is_closed(tree, kept) and kept[top] and every id, folder in tree.folders {
    if folder.facts.forbid_listing() or is_on_purpose(tree, id, rules) { kept[id] }
  }
}

// Whether each kept folder's parent is kept, and so is all that its links need.
pub spec fn is_closed(tree: Tree, kept: [Bool]) -> Bool {
  kept.size == tree.folders.size and every id, folder in tree.folders {
    if kept[id] {
      kept[folder.parent] and every need in folder.needs { kept[need.folder] }
    }
  }
}
