// What a survey has learned about each folder. Files are only summed up, so memory grows with the
// number of folders and not with the number of files.

// A folder's position in `Tree.folders`.
pub type Id = Size

// The surveyed folder itself.
pub const top: Id = 0

// These facts are about the folder's own entries, and not those of its subfolders.
pub data Facts {
  has_content: Bool = false,
  is_unreadable: Bool = false,
  has_marker: Bool = false,
  is_kept_by_rule: Bool = false,
  is_mount_point: Bool = false,
  is_cache: Bool = false,  // A litter rule names it, or a folder above it.
  litter_count: Int = 0,
}

pub spec fn Facts.forbid_listing(self) -> Bool {
  @has_content or @is_unreadable or @has_marker or @is_kept_by_rule or @is_mount_point
}

// The link named `link` leads into `folder`, or through it.
pub data Need { link: Text, folder: Id }

// The top is its own parent, and has no name. `needs` are those of the links in this folder.
pub data Folder { name: Text, parent: Id, facts: Facts, needs: List<Need> = [] }

pub type Tree { pub readonly folders: List<Folder> }
  claim @folders.size > 0 and @folders[top].parent == top
  // Parents come first, so one pass can carry a fact down the tree, or in reverse up it.
  claim every id in 1..@folders.size { @folders[id].parent < id }
  claim every folder in @folders {
    every need in folder.needs { need.folder < @folders.size }
  }

pub fn Tree.new() -> Tree {
  Tree { folders: [Folder { name: "", parent: top, facts: Facts {} }] }
}

pub fn Tree.add(edit self, parent: Id, name: Str, facts: Facts = Facts {}) -> Id {
  require parent < @folders.size

  @folders.push(Folder { name, parent, facts })
  @folders.size - 1
}

pub fn Tree.note(edit self, id: Id, change: fn(edit Facts)) {
  var facts = @folders[id].facts
  change(edit facts)
  @folders[id].facts = facts
}

pub fn Tree.add_need(edit self, holder: Id, take need: Need) {
  require need.folder < @folders.size

  @folders[holder].needs.push(need)
}

// Whether the folder is `root` or lies below it.
pub spec fn Tree.is_within(self, id: Int, root: Int) -> Bool {
  decreases max(id, 0)

  id == root or (0 < id < @folders.size and @is_within(@folders[id].parent, root))
}

// Returns the folder's path from the top, such as a/b. The top's is empty.
pub fn Tree.path(self, id: Id) -> Text {
  var names = List<Str>(), at = id
  while at != top {
    names.push(@folders[at].name)
    at = @folders[at].parent
  }

  names.reversed().join("/")
}

pub fn Tree.path_in(self, folder: Id, name: Str) -> Text {
  if folder == top { name } else { "{@path(folder)}/{name}" }
}

test "a path names each folder below the top" {
  var tree = Tree()
  inner = tree.add(tree.add(top, "a"), "b")
  expect tree.path(inner) == "a/b" and tree.path(top) == ""
}
