// Walks a tree on disk, without following links, and notes what each folder holds.
import file_trees { WalkEntry }
import io
import system { FsError }
import ./tree { Id, Tree, top }

// Something that the survey couldn't read. `path` is relative to the top.
pub data Problem { path: Text, reason: FsError }

pub data Survey { tree: Tree, problems: List<Problem> }

// Fails only if the top itself can't be read.
pub fn run(path: Path) -> Survey {
  folder = io.Folder.open_to_read(path)
  var walker = Walker { tree: Tree() }
  file_trees.walk_in(folder, entry => {
    walker.visit(entry) catch e { walker.note_unreadable(entry, e.reason) }
    :enter
  })

  Survey { tree: walker.tree, problems: walker.problems }
}

// `trail` has the latest folder that was found at each depth.
type Walker { tree: Tree, trail: List<Id> = [top], problems: List<Problem> = [] }

fn Walker.visit(edit self, entry: WalkEntry) {
  match entry.event {
    :found(:folder) => @add_folder(entry)
    :found(_) => @tree.note(@holder_of(entry), facts => facts.has_content = true)
    :leaving(..) => {}
    :failed(reason) => fail file_trees.error_at(entry, reason)
  }
}

fn Walker.holder_of(self, entry: WalkEntry) -> Id { @trail[entry.depth - 1] }

fn Walker.add_folder(edit self, entry: WalkEntry) {
  id = @tree.add(@holder_of(entry), name_of(entry))
  @trail.truncate(entry.depth)
  @trail.push(id)
}

// Marks the entry itself if it's a folder of the tree, and otherwise the folder that holds it.
fn Walker.note_unreadable(edit self, entry: WalkEntry, reason: FsError) {
  id = match @trail.get(entry.depth) {
    some(latest) if @tree.folders[latest].name == name_of(entry) => latest
    else => @holder_of(entry)
  }

  @tree.note(id, facts => facts.is_unreadable = true)
  @problems.push(Problem { path: system.decode_file_name(entry.relative_path), reason })
}

fn name_of(entry: WalkEntry) -> Text { system.decode_file_name(entry.name) }
