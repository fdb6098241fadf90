// Walks a tree on disk, without following links, and notes what each folder holds.
import file_details
import file_trees { WalkEntry }
import io
import system { FileKind, FsError, OpenFile }
import unix { FileInfo, Metadata }
import ./entries { Entry, name_of, path_of }
import ./layouts { Finder }
import ./links { Identity, Link, Tracer }
import ./listings { Visited }
import ./meanings { File }
import ./rules { Rules, holding_name }
import ./tree { Facts, Id, Need, Tree, top }

pub type Attempt = read | follow

// Something that the survey couldn't do. `path` is relative to the top.
pub data Problem { attempt: Attempt, path: Text, reason: FsError }

// `unread` has each folder that couldn't be read, or that holds an entry that couldn't. `met` has
// every entry, whether it could be read or not. `real_path` and `identities` are as a Tracer takes
// them.
pub data Survey {
  tree: Tree,
  real_path: Text,
  identities: List<Identity?>,
  problems: List<Problem>,
  files: ProofOnly<List<File>>,
  met: ProofOnly<List<Entry>>,
  unread: ProofOnly<List<Id>>,
}

// Fails only if the top itself can't be read.
pub fn run(path: Path, rules: Rules) -> Survey {
  claim if succeeds {
    meanings.has_true_folder_notes(result.tree, result.met, rules)
  }

  claim if succeeds { meanings.notes_each_file(result.tree, result.files, rules) }
  claim if succeeds { meanings.notes_only_files(result.tree, result.files, rules) }
  claim if succeeds { meanings.notes_each_failure(result.tree, result.unread) }

  // There's a problem to report just if something couldn't be read or followed.
  claim if succeeds {
    result.problems.is_empty()
      == (Walker.visit never failed
        and Walker.note_abandoned never called
        and Walker.recheck_top never failed
        and Walker.note_withheld never called
        and Tracer.follow never failed)
  }

  claim if succeeds and result.problems.is_empty() {
    every folder in result.tree.folders { not folder.facts.is_unreadable }
  }

  folder = io.Folder.open_to_read(path)
  real_path = io.real_path(path)
  metadata = file_details.metadata_of(folder)
  var walker = Walker {
    rules,
    top_folder: folder,
    tree: Tree(),
    identities: [Identity.of(metadata)],
    finder: Finder(rules.layouts),
  }

  // A survey may start inside a folder that's kept whole, as in .git/refs.
  is_kept = real_path.split('/').any(name => name != "" and rules.keeps_folder(name))
  walker.tree.note(top, facts => facts.is_kept_by_rule = is_kept)

  if not real_path.split('/').has(holding_name) {
    file_trees.walk_in(folder, entry => {
      walker.record(entry)
      if entry.name == holding_name.bytes { :skip } else { :enter }
    })

    prove walker.problems.is_empty() == (Walker.visit never failed)
    walker.note_unfinished()
    walker.recheck_top(metadata) catch e {
      walker.problems.push(Problem { attempt: :read, path: "", reason: e.reason })
    }

    walker.note_each_withheld()
  }

  walker.follow_links(real_path)
  Survey {
    tree: walker.tree,
    real_path,
    identities: walker.identities,
    problems: walker.problems,
    files: walker.files,
    met: walker.finder.met,
    unread: walker.unread,
  }
}

// `trail` has the latest folder that was found at each depth. `unfinished` has those that the walk
// has neither left nor failed in. `withheld` has the entries that are listed but can't be looked
// up, each with its holder.
type Walker {
  rules: read Rules,
  top_folder: read io.Folder,
  tree: Tree,
  identities: List<Identity?>,
  finder: Finder,
  trail: List<Id> = [top],
  unfinished: Set<Id> = Set(),
  visited: Visited = Visited(),
  withheld: List<(Id, unix.Entry)> = [],
  links: List<Link> = [],
  problems: List<Problem> = [],
  files: ProofOnly<List<File>> = proof_only([]),
  unread: ProofOnly<List<Id>> = proof_only([]),
}
  claim identical(@finder.layouts, @rules.layouts)
  claim every entry in @finder.met { entry.holder < @tree.folders.size }
  claim meanings.has_true_folder_notes(@tree, @finder.met, @rules)
  claim meanings.notes_each_file(@tree, @files, @rules)
  claim meanings.notes_only_files(@tree, @files, @rules)
  claim meanings.notes_each_failure(@tree, @unread)
  claim every folder in @tree.folders { not folder.facts.is_unreadable or @problems.size > 0 }
  claim every (holder, _) in @withheld { holder < @tree.folders.size }
  claim every id in @trail { id < @tree.folders.size }
  claim every depth in 1..@trail.size { @tree.folders[@trail[depth]].parent == @trail[depth - 1] }

fn Walker.record(edit self, entry: WalkEntry) {
  // `unread` gets the holder of an entry that fails, and the entry too if it's a folder.
  claim if Walker.visit failed _ {
    @unread.has(@holder_of(entry))
      and (@folder_of(entry) is none or @unread.any(id => id == @folder_of(entry)))
  }

  claim (old @unread).is_prefix_of(@unread)

  // `met` gets each entry that's found, even if it then can't be read.
  claim (old @finder.met).is_prefix_of(@finder.met)
  claim if entry.event is :found(kind) {
    @finder.met
      == old @finder.met + [
        Entry {
          holder: (old self).holder_of(entry),
          name: name_of(entry),
          is_folder: kind is :folder,
        },
      ]
  }

  if entry.event is :found(kind) {
    @meet(@holder_of(entry), name_of(entry), is_folder: kind is :folder)
  } else if entry.event is :failed(_) and @folder_of(entry) is none {
    // Its kind isn't known, and a keep-with rule may need either.
    @meet(@holder_of(entry), name_of(entry), is_folder: true)
    @meet(@holder_of(entry), name_of(entry), is_folder: false)
  }

  if entry.event is :found(:folder) | :failed(_) {
    @visited.note_subfolder(@holder_of(entry), entry.name)
  }

  @visit(entry) catch e { @note_unreadable(entry, e.reason) }
}

fn Walker.meet(edit self, holder: Id, name: Str, is_folder: Bool) {
  require holder < @tree.folders.size

  if @finder.add(Entry { holder, name, is_folder }) {
    @tree.note(holder, facts => facts.is_kept_by_rule = true)
  }
}

fn Walker.visit(edit self, entry: WalkEntry) {
  // `files` gets each entry that isn't a folder, unless it can't be read, and nothing else.
  claim if succeeds and entry.event is :found(kind) and kind is not :folder {
    @files
      == old @files + [File { holder: (old self).holder_of(entry), name: name_of(entry), kind }]
  } else {
    @files == old @files
  }

  // No failure to read is swallowed.
  claim if entry.event is :failed(_) { fails }
  claim if succeeds {
    file_trees.open_entry never failed and file_trees.link_target_of never failed
  }

  match entry.event {
    :found(:folder) => @add_folder(entry)
    :found(kind) => @add_file(entry, kind)
    :leaving(..) => @recheck(entry)
    :failed(reason) => fail file_trees.error_at(entry, reason)
  }
}

fn Walker.holder_of(self, entry: WalkEntry) -> Id { @trail[entry.depth - 1] }

// Returns none unless the entry is a folder that's already in the tree.
fn Walker.folder_of(self, entry: WalkEntry) -> Id? {
  latest = try @trail.get(entry.depth)
  if @tree.folders[latest].name == name_of(entry) { latest } else { none }
}

fn Walker.add_folder(edit self, entry: WalkEntry) {
  name = name_of(entry)
  id = @add_to_tree(@holder_of(entry), name, Identity.of(metadata_when_found(entry)))
  @trail.truncate(entry.depth)
  @trail.push(id)
  if name != holding_name { @unfinished.add(id) }  // The walk doesn't enter that one.
}

fn Walker.add_to_tree(edit self, holder: Id, name: Str, identity: Identity?) -> Id {
  facts = Facts {
    is_kept_by_rule: @rules.keeps_folder(name),
    is_cache: @tree.folders[holder].facts.is_cache or @rules.is_cache(name),
    is_mount_point: identity is some(own) and own.device != @identities[holder]?.device,
  }

  prove not layouts.is_covered(@rules.layouts, @finder.met, @tree.folders.size)
  @identities.push(identity)
  @tree.add(holder, name, facts)
}

// Takes a second look at a folder, once all that's in it has been visited. Only one that may be
// hollow has to be quite unchanged, since people go on working in the others.
fn Walker.recheck(edit self, entry: WalkEntry) {
  id = @trail[entry.depth]
  _ = @unfinished.swap_remove(id)
  opened = file_trees.open_entry(entry) else fail file_trees.error_at(entry, :changed)
  has_unseen = @list_again(id, opened.handle) catch reason {
    fail file_trees.error_at(entry, reason)
  }

  has_changed =
    has_unseen or file_details.metadata_of(opened).changed != metadata_when_found(entry).changed
  if @tree.folders[id].facts.has_content {
    if has_changed { @check_subfolders(id) }
    return
  }

  if has_changed { fail file_trees.error_at(entry, :changed) }

  // A bind mount may have the same device as its parent.
  match (FileInfo.id_of(opened.handle), FileInfo.id_of(entry.folder)) {
    (:ok(own), :ok(above)) if own.mount != above.mount => {
      @tree.note(id, facts => facts.is_mount_point = true)
    }
    (:failed(reason), _) | (_, :failed(reason)) => fail file_trees.error_at(entry, reason)
    else => {}
  }
}

fn Walker.recheck_top(edit self, before: Metadata) {
  has_unseen = @list_again(top, @top_folder.handle) catch reason {
    fail @top_folder.error("", reason)
  }

  if has_unseen or file_details.metadata_of(@top_folder).changed != before.changed {
    @check_subfolders(top)
  }
}

// Collects what the folder withholds, and returns whether the walk missed anything else in it.
fn Walker.list_again(edit self, id: Id, folder: OpenFile) -> Bool {
  require id < @tree.folders.size

  missed = @visited.find_missed(id, folder)
  for entry in missed.withheld { @withheld.push((id, entry)) }
  not missed.unseen.is_empty()
}

// Fails if the folder has a subfolder that the walk never saw. It misses one that's renamed after
// its parent was listed, with all its content and links.
fn Walker.check_subfolders(self, id: Id) {
  var seen = Set<Identity?>()
  for inner in id + 1..@tree.folders.size {
    if @tree.folders[inner].parent == id { seen.add(@identities[inner]) }
  }

  path = @tree.path(id)
  for entry in @top_folder.list(path) {
    identity = Identity { device: entry.stat.device, inode: entry.stat.inode }
    if entry.stat.kind is :folder and not seen.has(identity) {
      fail @top_folder.error(path, :changed)
    }
  }
}

// Takes any entry but a folder.
fn Walker.add_file(edit self, entry: WalkEntry, kind: FileKind) {
  holder = @holder_of(entry)
  name = name_of(entry)
  if kind is :link {
    target = system.decode_file_name(file_trees.link_target_of(entry))
    @links.push(Link { holder, name, target })
  }

  match entries.role_of(name, kind, @tree.folders[holder].facts.is_cache, @rules) {
    :marker => @tree.note(holder, facts => facts.has_marker = true)
    :content => @tree.note(holder, facts => facts.has_content = true)
    :litter => {
      // Litter is opened because even that may be an unreadable part of a branch.
      if kind is :file and file_trees.open_entry(entry) is none {
        @visited.note_missing_file(holder, entry.name)
      }

      @tree.note(holder, facts => facts.litter_count += 1)
    }
  }

  @files = proof_only(@files + [File { holder, name, kind }])
}

// Marks the entry itself if it's a folder of the tree, and otherwise the folder that holds it.
fn Walker.note_unreadable(edit self, entry: WalkEntry, reason: FsError) {
  holder = @holder_of(entry)
  id = @folder_of(entry) else holder
  if id != holder { _ = @unfinished.swap_remove(id) }
  @tree.note(id, facts => facts.is_unreadable = true)
  @unread = proof_only(@unread + [holder, id])
  @problems.push(Problem { attempt: :read, path: path_of(entry), reason })
}

// The walk gives up without a word on a folder that's moved away before it's opened or reopened.
fn Walker.note_unfinished(edit self) {
  claim @problems.is_empty() == ((old @problems).is_empty() and Walker.note_abandoned never called)

  for id in @unfinished.keys().sorted() { @note_abandoned(id) }
}

fn Walker.note_abandoned(edit self, id: Id) {
  @tree.note(id, facts => facts.is_unreadable = true)
  @unread = proof_only(@unread + [id])
  @problems.push(Problem { attempt: :read, path: @tree.path(id), reason: :changed })
}

fn Walker.note_each_withheld(edit self) {
  claim @problems.is_empty() == ((old @problems).is_empty() and Walker.note_withheld never called)

  for (holder, entry) in copy @withheld { @note_withheld(holder, entry) }
}

// What may be a folder joins the tree, since a series or a link may depend on it.
fn Walker.note_withheld(edit self, holder: Id, entry: unix.Entry) {
  name = system.decode_file_name(entry.name)
  may_be_folder = entry.kind is :folder | :unknown
  if entry.kind is not :folder { @meet(holder, name, is_folder: false) }
  if may_be_folder { @meet(holder, name, is_folder: true) }

  id = if may_be_folder { @add_to_tree(holder, name, none) } else { holder }
  @tree.note(id, facts => facts.is_unreadable = true)
  @unread = proof_only(@unread + [holder, id])
  @problems.push(Problem { attempt: :read, path: @tree.path_in(holder, name), reason: :missing })
}

// This comes after the walk, when every folder that a link could need is known.
fn Walker.follow_links(edit self, real_path: Str) {
  claim @problems.is_empty() == ((old @problems).is_empty() and Tracer.follow never failed)

  if @links.is_empty() { return }

  tracer = Tracer(@tree, @top_folder, real_path, @identities)
  var first_links = Map<(Id, Id), Text>()  // One link from a folder to another is reason enough.
  for link in @links {
    tracer.follow(
      link,
      needed => _ = first_links.get_or_insert((link.holder, needed), link.name),
    ) catch e {
      path = @tree.path_in(link.holder, link.name)
      @problems.push(Problem { attempt: :follow, path, reason: e.reason })
    }
  }

  for (holder, folder), link in first_links { @tree.add_need(holder, Need { link, folder }) }
}

fn metadata_when_found(folder: WalkEntry) -> Metadata {
  file_trees.metadata_of(folder) else panic("a walk keeps each folder's metadata")
}
