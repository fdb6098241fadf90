// Walks a tree on disk, without following links, and notes what each folder holds.
import file_trees { WalkEntry }
import io
import system { FsError }
import ./rules { Rules }
import ./tree { Facts, Id, Tree, top }

// Something that the survey couldn't read. `path` is relative to the top.
pub data Problem { path: Text, reason: FsError }

pub data Survey { tree: Tree, problems: List<Problem> }

// Fails only if the top itself can't be read.
pub fn run(path: Path, rules: Rules) -> Survey {
  folder = io.Folder.open_to_read(path)
  var walker = Walker { rules, tree: Tree() }

  // A survey may start inside a folder that's kept whole, as in .git/refs.
  is_kept = io.real_path(path).split('/').any(name => name != "" and rules.keeps_folder(name))
  walker.tree.note(top, facts => facts.is_kept_by_rule = is_kept)

  file_trees.walk_in(folder, entry => {
    walker.visit(entry) catch e { walker.note_unreadable(entry, e.reason) }
    :enter
  })

  Survey { tree: walker.tree, problems: walker.problems }
}

// `trail` has the latest folder that was found at each depth.
type Walker { rules: read Rules, tree: Tree, trail: List<Id> = [top], problems: List<Problem> = [] }

fn Walker.visit(edit self, entry: WalkEntry) {
  match entry.event {
    :found(:folder) => @add_folder(entry)
    :found(_) if @rules.is_marker(name_of(entry)) => {
      @tree.note(@holder_of(entry), facts => facts.has_marker = true)
    }
    :found(:file) => @add_file(entry)
    :found(_) => @note_content(entry)  // A pipe, a socket or a device is never litter.
    :leaving(..) => {}
    :failed(reason) => fail file_trees.error_at(entry, reason)
  }
}

fn Walker.holder_of(self, entry: WalkEntry) -> Id { @trail[entry.depth - 1] }

fn Walker.add_folder(edit self, entry: WalkEntry) {
  name = name_of(entry)
  facts = Facts {
    is_kept_by_rule: @rules.keeps_folder(name),
    is_cache: @is_in_cache(entry) or @rules.is_cache(name),
  }

  id = @tree.add(@holder_of(entry), name, facts)
  @trail.truncate(entry.depth)
  @trail.push(id)
}

fn Walker.add_file(edit self, entry: WalkEntry) {
  if not @is_litter(entry) { return @note_content(entry) }

  // Litter is opened because even that may be an unreadable part of a branch.
  if file_trees.open_entry(entry) is not none {
    @tree.note(@holder_of(entry), facts => facts.litter_count += 1)
  }
}

fn Walker.is_litter(self, entry: WalkEntry) -> Bool {
  @is_in_cache(entry) or @rules.is_litter(name_of(entry))
}

fn Walker.is_in_cache(self, entry: WalkEntry) -> Bool {
  @tree.folders[@holder_of(entry)].facts.is_cache
}

fn Walker.note_content(edit self, entry: WalkEntry) {
  @tree.note(@holder_of(entry), facts => facts.has_content = true)
}

// Marks the entry itself if it's a folder of the tree, and otherwise the folder that holds it.
fn Walker.note_unreadable(edit self, entry: WalkEntry, reason: FsError) {
  id = match @trail.get(entry.depth) {
    some(latest) if @tree.folders[latest].name == name_of(entry) => latest
    else => @holder_of(entry)
  }

  @tree.note(id, facts => facts.is_unreadable = true)
  @problems.push(Problem { path: system.decode_file_name(entry.relative_path), reason })
}

fn name_of(entry: WalkEntry) -> Text { system.decode_file_name(entry.name) }
