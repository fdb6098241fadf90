// Catches what a survey's walk misses without a word. That happens in three ways:
//
// - It *abandons* a folder that's moved away before it's opened or reopened, and neither leaves it
//   nor fails in it. `Gaps.abandoned` returns those.
// - It takes an entry that a share *withholds*, by listing it and then saying that there's no such
//   thing, for one that was deleted. `Gaps.list_again` collects those.
// - It never meets a subfolder that's *renamed* after its parent was listed, with all its content
//   and links. `has_renamed_subfolder` looks for one.
import io
import system { FileKind, OpenFile }
import ./links { Identity }
import ./listings { Visited }
import ./tree { Id, Tree }

pub data Withheld { holder: Id, name: Text, kind: FileKind }

// `unfinished` has the folders that the walk is to enter, and has neither left nor failed in.
pub type Gaps {
  unfinished: Set<Id> = Set(),
  pub visited: Visited = Visited(),
  pub readonly withheld: List<Withheld> = [],
}

pub fn Gaps.new() -> Gaps { Gaps {} }

pub fn Gaps.note_started(edit self, id: Id) { _ = @unfinished.add(id) }
pub fn Gaps.note_finished(edit self, id: Id) { _ = @unfinished.swap_remove(id) }

// Ask this once the walk has ended. The folders are in the order that they were found.
pub fn Gaps.abandoned(self) -> List<Id> { @unfinished.keys().sorted() }

// Collects what a walked folder withholds, and returns whether the walk missed anything else in it.
pub fn Gaps.list_again(edit self, id: Id, folder: OpenFile) -> Bool {
  missed = @visited.find_missed(id, folder)
  for entry in missed.withheld {
    name = system.decode_file_name(entry.name)
    @withheld.push(Withheld { holder: id, name, kind: entry.kind })
  }

  not missed.unseen.is_empty()
}

// Whether a walked folder now has a subfolder that the walk never saw under any name. One that's
// new looks the same.
pub fn has_renamed_subfolder(
  top_folder: io.Folder,
  tree: Tree,
  identities: [Identity?],
  id: Id,
) -> Bool {
  var seen = Set<Identity?>()
  for inner in id + 1..tree.folders.size {
    if tree.folders[inner].parent == id { seen.add(identities[inner]) }
  }

  top_folder.list(tree.path(id)).any(entry => {
    identity = Identity { device: entry.stat.device, inode: entry.stat.inode }
    entry.stat.kind is :folder and not seen.has(identity)
  })
}
