// Walks a tree on disk, without following links, and notes what each folder holds.
import file_details
import file_trees { WalkEntry }
import io
import system { FileKind, FsError, OpenFile }
import unix { FileInfo, Metadata }
import ./entries { Entry, name_of, path_of }
import ./gaps { Gaps, Withheld }
import ./layouts { Finder }
import ./links { Identity, Link, Tracer }
import ./meanings { File }
import ./rules { Rules, holding_name }
import ./tree { Facts, Id, Need, Tree, top }

pub type Attempt = read | follow

// Something that the survey couldn't do. `path` is relative to the top.
pub data Problem { attempt: Attempt, path: Text, reason: FsError }

// `unread` has each folder that couldn't be read in full, and its parent. `met` has every entry,
// whether it could be read or not. `real_path` and `identities` are as a Tracer takes them.
pub data Survey {
  tree: Tree,
  real_path: Text,
  identities: List<Identity?>,
  problems: List<Problem>,
  files: ProofOnly<List<File>>,
  met: ProofOnly<List<Entry>>,
  unread: ProofOnly<List<Id>>,
}

pub fn Survey.is_complete(self) -> Bool { @problems.is_empty() }

// Fails only if the top itself can't be read.
pub fn run(path: Path, rules: Rules) -> Survey {
  claim if succeeds {
    meanings.has_true_folder_notes(result.tree, result.met, rules)
  }

  claim if succeeds { meanings.notes_each_file(result.tree, result.files, rules) }
  claim if succeeds { meanings.notes_only_files(result.tree, result.files, rules) }
  claim if succeeds { meanings.notes_each_failure(result.tree, result.unread) }

  // There's a problem to report just if something couldn't be read or followed.
  claim if succeeds {
    result.problems.is_empty()
      == (Walker.visit never failed
        and Walker.note_abandoned never called
        and Walker.leave_top never failed
        and Walker.note_withheld never called
        and Tracer.follow never failed)
  }

  claim if succeeds and result.problems.is_empty() {
    every folder in result.tree.folders { not folder.facts.is_unreadable }
  }

  folder = io.Folder.open_to_read(path)
  real_path = io.real_path(path)
  metadata = file_details.metadata_of(folder)
  var walker = Walker {
    rules,
    top_folder: folder,
    tree: Tree(),
    identities: [Identity.of(metadata)],
    finder: Finder(rules.layouts),
  }

  // A survey may start inside a folder that's kept whole, as in .git/refs.
  is_kept = real_path.split('/').any(name => name != "" and rules.keeps_folder(name))
  walker.tree.note(top, facts => facts.is_kept_by_rule = is_kept)

  if not real_path.split('/').has(holding_name) {
    file_trees.walk_in(folder, entry => {
      walker.record(entry)
      if entry.name == holding_name.bytes { :skip } else { :enter }
    })

    prove walker.problems.is_empty() == (Walker.visit never failed)
    walker.note_each_abandoned()
    walker.leave_top(metadata) catch e { walker.note_unreadable(top, "", e.reason) }
    walker.note_each_withheld()
  }

  walker.follow_links(real_path)
  Survey {
    tree: walker.tree,
    real_path,
    identities: walker.identities,
    problems: walker.problems,
    files: walker.files,
    met: walker.finder.met,
    unread: walker.unread,
  }
}

// `trail` has the latest folder that was found at each depth.
type Walker {
  rules: read Rules,
  top_folder: read io.Folder,
  tree: Tree,
  identities: List<Identity?>,
  finder: Finder,
  trail: List<Id> = [top],
  gaps: Gaps = Gaps(),
  links: List<Link> = [],
  problems: List<Problem> = [],
  files: ProofOnly<List<File>> = proof_only([]),
  unread: ProofOnly<List<Id>> = proof_only([]),
}
  claim identical(@finder.layouts, @rules.layouts)
  claim every entry in @finder.met { entry.holder < @tree.folders.size }
  claim meanings.has_true_folder_notes(@tree, @finder.met, @rules)
  claim meanings.notes_each_file(@tree, @files, @rules)
  claim meanings.notes_only_files(@tree, @files, @rules)
  claim meanings.notes_each_failure(@tree, @unread)
  claim every folder in @tree.folders { not folder.facts.is_unreadable or @problems.size > 0 }
  claim every entry in @gaps.withheld { entry.holder < @tree.folders.size }
  claim every id in @trail { id < @tree.folders.size }
  claim every depth in 1..@trail.size { @tree.folders[@trail[depth]].parent == @trail[depth - 1] }

fn Walker.record(edit self, entry: WalkEntry) {
  // `unread` gets the holder of an entry that fails, and the entry too if it's a folder.
  claim if Walker.visit failed _ {
    @unread.has(@holder_of(entry))
      and (@folder_of(entry) is none or @unread.any(id => id == @folder_of(entry)))
  }

  claim (old @unread).is_prefix_of(@unread)

  // `met` gets each entry that's found, even if it then can't be read.
  claim (old @finder.met).is_prefix_of(@finder.met)
  claim if entry.event is :found(kind) {
    @finder.met
      == old @finder.met + [
        Entry {
          holder: (old self).holder_of(entry),
          name: name_of(entry),
          is_folder: kind is :folder,
        },
      ]
  }

  if entry.event is :found(kind) {
    @meet(@holder_of(entry), name_of(entry), is_folder: kind is :folder)
  } else if entry.event is :failed(_) and @folder_of(entry) is none {
    // Its kind isn't known, and a keep-with rule may need either.
    @meet(@holder_of(entry), name_of(entry), is_folder: true)
    @meet(@holder_of(entry), name_of(entry), is_folder: false)
  }

  if entry.event is :found(:folder) | :failed(_) {
    @gaps.visited.note_subfolder(@holder_of(entry), entry.name)
  }

  @visit(entry) catch e { @note_failure(entry, e.reason) }
}

fn Walker.meet(edit self, holder: Id, name: Str, is_folder: Bool) {
  require holder < @tree.folders.size

  if @finder.add(Entry { holder, name, is_folder }) {
    @tree.note(holder, facts => facts.is_kept_by_rule = true)
  }
}

fn Walker.visit(edit self, entry: WalkEntry) {
  // `files` gets each entry that isn't a folder, unless it can't be read, and nothing else.
  claim if succeeds and entry.event is :found(kind) and kind is not :folder {
    @files
      == old @files + [File { holder: (old self).holder_of(entry), name: name_of(entry), kind }]
  } else {
    @files == old @files
  }

  // No failure to read is swallowed.
  claim if entry.event is :failed(_) { fails }
  claim if succeeds {
    file_trees.open_entry never failed and file_trees.link_target_of never failed
  }

  match entry.event {
    :found(:folder) => @add_folder(entry)
    :found(kind) => @add_file(entry, kind)
    :leaving(..) => @leave_folder(entry)
    :failed(reason) => fail file_trees.error_at(entry, reason)
  }
}

fn Walker.holder_of(self, entry: WalkEntry) -> Id { @trail[entry.depth - 1] }

// Returns none unless the entry is a folder that's already in the tree.
fn Walker.folder_of(self, entry: WalkEntry) -> Id? {
  latest = try @trail.get(entry.depth)
  if @tree.folders[latest].name == name_of(entry) { latest } else { none }
}

fn Walker.add_folder(edit self, entry: WalkEntry) {
  name = name_of(entry)
  id = @add_to_tree(@holder_of(entry), name, Identity.of(metadata_when_found(entry)))
  @trail.truncate(entry.depth)
  @trail.push(id)
  if name != holding_name { @gaps.note_started(id) }  // The walk doesn't enter that one.
}

fn Walker.add_to_tree(edit self, holder: Id, name: Str, identity: Identity?) -> Id {
  facts = Facts {
    is_kept_by_rule: @rules.keeps_folder(name),
    is_cache: @tree.folders[holder].facts.is_cache or @rules.is_cache(name),
    is_mount_point: identity is some(own) and own.device != @identities[holder]?.device,
  }

  prove not layouts.is_covered(@rules.layouts, @finder.met, @tree.folders.size)
  @identities.push(identity)
  @tree.add(holder, name, facts)
}

fn Walker.leave_folder(edit self, entry: WalkEntry) {
  id = @trail[entry.depth]
  @gaps.note_finished(id)
  opened = file_trees.open_entry(entry) else fail file_trees.error_at(entry, :changed)

  has_content = @tree.folders[id].facts.has_content
  @check_changes(id, opened.handle, metadata_when_found(entry), may_be_listed: not has_content)
  if not has_content and is_mounted(entry, opened.handle) {
    @tree.note(id, facts => facts.is_mount_point = true)
  }
}

// The walk itself has no event for this.
fn Walker.leave_top(edit self, before: Metadata) {
  claim @problems == old @problems

  @check_changes(top, @top_folder.handle, before, may_be_listed: false)
}

// Fails if a walked folder has changed in a way that matters. One that may be listed has to be
// quite unchanged. People go on working in the others, where only a renamed subfolder can hide
// anything.
fn Walker.check_changes(
  edit self,
  id: Id,
  folder: OpenFile,
  before: Metadata,
  may_be_listed: Bool,
) {
  require id < @tree.folders.size

  has_unseen = @gaps.list_again(id, folder) catch reason {
    fail @top_folder.error(@tree.path(id), reason)
  }

  if not has_unseen and file_details.metadata_of(folder).changed == before.changed { return }
  if may_be_listed or gaps.has_renamed_subfolder(@top_folder, @tree, @identities, id) {
    fail @top_folder.error(@tree.path(id), :changed)
  }
}

// Takes any entry but a folder.
fn Walker.add_file(edit self, entry: WalkEntry, kind: FileKind) {
  holder = @holder_of(entry)
  name = name_of(entry)
  if kind is :link {
    target = system.decode_file_name(file_trees.link_target_of(entry))
    @links.push(Link { holder, name, target })
  }

  match entries.role_of(name, kind, @tree.folders[holder].facts.is_cache, @rules) {
    :marker => @tree.note(holder, facts => facts.has_marker = true)
    :content => @tree.note(holder, facts => facts.has_content = true)
    :litter => {
      // Litter is opened because even that may be an unreadable part of a branch.
      if kind is :file and file_trees.open_entry(entry) is none {
        @gaps.visited.note_missing_file(holder, entry.name)
      }

      @tree.note(holder, facts => facts.litter_count += 1)
    }
  }

  @files = proof_only(@files + [File { holder, name, kind }])
}

// The unreadable part is the entry itself if it's a folder of the tree, and otherwise its holder.
fn Walker.note_failure(edit self, entry: WalkEntry, reason: FsError) {
  holder = @holder_of(entry)
  folder = @folder_of(entry)
  prove if folder is some(id) { @tree.folders[id].parent == holder }
  if folder is some(id) { @gaps.note_finished(id) }
  @note_unreadable(folder else holder, path_of(entry), reason)
}

fn Walker.note_each_abandoned(edit self) {
  claim @problems.is_empty() == ((old @problems).is_empty() and Walker.note_abandoned never called)

  for id in @gaps.abandoned() { @note_abandoned(id) }
}

fn Walker.note_abandoned(edit self, id: Id) { @note_unreadable(id, @tree.path(id), :changed) }

fn Walker.note_each_withheld(edit self) {
  claim @problems.is_empty() == ((old @problems).is_empty() and Walker.note_withheld never called)

  for entry in copy @gaps.withheld { @note_withheld(entry) }
}

// What may be a folder joins the tree, since a series or a link may depend on it.
fn Walker.note_withheld(edit self, entry: Withheld) {
  Withheld { holder, name, kind } = entry
  may_be_folder = kind is :folder | :unknown
  if kind is not :folder { @meet(holder, name, is_folder: false) }
  if may_be_folder { @meet(holder, name, is_folder: true) }

  id = if may_be_folder { @add_to_tree(holder, name, none) } else { holder }
  @note_unreadable(id, @tree.path_in(holder, name), :missing)
}

// Keeps the folder from being called empty, and reports `path`, which is that folder or is in it.
fn Walker.note_unreadable(edit self, id: Id, path: Str, reason: FsError) {
  claim @unread == old @unread + [(old @tree).folders[id].parent, id]

  @tree.note(id, facts => facts.is_unreadable = true)
  @unread = proof_only(@unread + [@tree.folders[id].parent, id])
  @problems.push(Problem { attempt: :read, path, reason })
}

// This comes after the walk, when every folder that a link could need is known.
fn Walker.follow_links(edit self, real_path: Str) {
  claim @problems.is_empty() == ((old @problems).is_empty() and Tracer.follow never failed)

  if @links.is_empty() { return }

  tracer = Tracer(@tree, @top_folder, real_path, @identities)
  var first_links = Map<(Id, Id), Text>()  // One link from a folder to another is reason enough.
  for link in @links {
    tracer.follow(
      link,
      needed => _ = first_links.get_or_insert((link.holder, needed), link.name),
    ) catch e {
      path = @tree.path_in(link.holder, link.name)
      @problems.push(Problem { attempt: :follow, path, reason: e.reason })
    }
  }

  for (holder, folder), link in first_links { @tree.add_need(holder, Need { link, folder }) }
}

// This also finds a bind mount, which may have the same device as its parent.
fn is_mounted(entry: WalkEntry, folder: OpenFile) -> Bool {
  match (FileInfo.id_of(folder), FileInfo.id_of(entry.folder)) {
    (:ok(own), :ok(above)) => own.mount != above.mount
    (:failed(reason), _) | (_, :failed(reason)) => fail file_trees.error_at(entry, reason)
    else => false
  }
}

fn metadata_when_found(folder: WalkEntry) -> Metadata {
  file_trees.metadata_of(folder) else panic("a walk keeps each folder's metadata")
}
