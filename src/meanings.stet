// Says what the facts in a Tree have to mean, in terms of the entries that a walk met. Only proofs
// keep those entries, so they take no memory.
import system { FileKind }
import ./entries { Entry }
import ./layouts
import ./rules { Rules }
import ./tree { Id, Tree, top }

// Any entry but a folder.
pub data File { holder: Id, name: Text, kind: FileKind }

// Its size plays no part, so an empty file is content like any other.
pub spec fn File.is_content(self, is_cached: Bool, rules: Rules) -> Bool {
  is_covered = (@kind is :file | :link) and (is_cached or rules.is_litter(@name))
  not is_covered and not rules.is_marker(@name)
}

// Whether a litter rule names the folder, or one between it and the top.
pub spec fn is_in_cache(tree: Tree, id: Int, rules: Rules) -> Bool {
  decreases max(id, 0)

  0 < id < tree.folders.size
    and (rules.is_cache(tree.folders[id].name) or is_in_cache(tree, tree.folders[id].parent, rules))
}

// Whether just those folders are noted as caches, or as kept, that the rules say are.
// The top may also be kept for the name of a folder above it.
pub spec fn has_true_folder_notes(tree: Tree, met: [Entry], rules: Rules) -> Bool {
  top_facts = tree.folders[top].facts
  not top_facts.is_cache
    and (top_facts.is_kept_by_rule or not layouts.is_covered(rules.layouts, met, top))
    and every id in 1..tree.folders.size {
      folder = tree.folders[id]
      is_below_cache = tree.folders[folder.parent].facts.is_cache
      is_kept = rules.keeps_folder(folder.name) or layouts.is_covered(rules.layouts, met, id)
      folder.facts.is_cache == (is_below_cache or rules.is_cache(folder.name))
        and folder.facts.is_kept_by_rule == is_kept
    }
}

// Whether all content and every marker is noted in the folder that holds it.
pub spec fn notes_each_file(tree: Tree, files: [File], rules: Rules) -> Bool {
  every file in files {
    file.holder < tree.folders.size and {
      facts = tree.folders[file.holder].facts
      (facts.has_content or not file.is_content(facts.is_cache, rules))
        and (facts.has_marker or not rules.is_marker(file.name))
    }
  }
}

// Whether content and markers are noted only where there are some.
pub spec fn notes_only_files(tree: Tree, files: [File], rules: Rules) -> Bool {
  (every id, folder in tree.folders {
    if folder.facts.has_content {
      any file in files {
        file.holder == id and file.is_content(folder.facts.is_cache, rules)
      }
    }
  })
    and every id, folder in tree.folders {
      if folder.facts.has_marker {
        any file in files { file.holder == id and rules.is_marker(file.name) }
      }
    }
}

// Whether each of these folders, or a subfolder of it, is noted as unreadable.
pub spec fn notes_each_failure(tree: Tree, unread: [Id]) -> Bool {
  every id in unread {
    any inner, folder in tree.folders {
      folder.facts.is_unreadable and (inner == id or folder.parent == id)
    }
  }
}
