// Keeps cleared branches in FOLDER/.hollow. A batch is a private folder there:
//
//     .hollow/7/old-paths.json   the path and the folder that each branch came from, in the
//                                order of the table
//     .hollow/7/branches/0       the first of those branches, while it's held
//
// The paths are saved before any branch moves, and never change. A branch is held just if its slot
// in branches/ is taken. So one rename clears it or puts it back, and a kill needs no repair.
import file_details
import io
import system { FsError }
import ./numbering { Number }
import ./old_paths { Damaged, Index, OldPath }
import ./origins { Demand, Likeness }
import ./pathnames { parent_of }
import ./rules { holding_name }
import ./trust { Doubt }

pub const index_name: Str = "old-paths.json"
pub const slots_name: Str = "branches"

// A branch's position in its batch.
pub type Slot = Size

pub data NotPrivate {}

// The folder at a branch's old place can't be shown to be the one that held it.
pub data WrongFolder { likeness: Likeness }

// Why a batch can't be used. A `damaged` one has a branch whose old path isn't known.
pub type Refusal = untrusted(Doubt) | damaged | unreadable(FsError)

pub type Batch { pub readonly number: Number, pub readonly index: Index, slots: io.Folder }

pub fn view(path: Path) -> io.Folder { io.Folder.open_to_read(path) }

// Opens FOLDER to change it, once any other run that's changing it has ended.
pub fn lock(path: Path) -> (io.Folder, io.Lock) {
  top = io.Folder.open_to_edit(path)
  turn = top.lock()
  _ = exists(top)
  (top, turn)
}

// Whether there's a .hollow. Fails if something other than a real folder has its name.
pub fn exists(top: io.Folder) -> Bool {
  found = top.stat(holding_name) else return false
  if found.kind is not :folder { fail top.error(holding_name, :not_folder) }
  true
}

// Returns the numbers that are taken, with the highest first.
pub fn numbers(top: io.Folder) -> List<Number> {
  if exists(top) { numbering.among(top.list_names(holding_name)) } else { [] }
}

// Returns the batch and its taken slots, in order, or none if it holds no branch.
pub fn open(top: io.Folder, number: Number) -> (Batch, List<Slot>)? {
  read_batch(top, number) catch e {
    match e {
      io.Error { reason: :missing, .. } => none
      io.Error(cause) => fail Refusal.unreadable(cause.reason)
      Damaged(_) => fail Refusal.damaged
      Doubt(doubt) => fail Refusal.untrusted(doubt)
      trust.PartWithheld(_) => fail Refusal.unreadable(:missing)
    }
  }
}

fn read_batch(top: io.Folder, number: Number) -> (Batch, List<Slot>)? {
  folder = try trust.open_batch(top, number)
  slots = folder.subfolder(slots_name)
  taken = slots.list_names().filter_map(name => slot_named(name)).sorted()
  last = try taken.last()
  index = old_paths.load(folder) else {
    // Another run may have just emptied the batch.
    if not slots.exists("{last}") { return none }
    fail Damaged {}
  }

  if last >= index.paths.size { fail Damaged {} }
  (Batch { number, index, slots }, taken)
}

// Makes the next batch, with an empty slot for each path.
pub fn create(top: io.Folder, paths: [OldPath]) -> Batch {
  claim if succeeds {
    result.index.paths == paths and Index.save(result.index, _) returned _
  }

  number = numbering.after(numbers(top).first())
  fill(top, number, paths) catch e {
    tidy(top, number) catch _ {}  // The first failure is the one to report.
    fail e
  }
}

fn fill(top: io.Folder, number: Number, paths: [OldPath]) -> Batch {
  if not exists(top) { make_holding(top) }

  top.make_folders(path_of(number), mode: 0o700)
  folder = top.subfolder(path_of(number))
  if not trust.is_private(file_details.metadata_of(folder)) { fail NotPrivate {} }

  folder.make_folders(slots_name, mode: 0o700)
  slots = folder.subfolder(slots_name)
  index = Index.of(top, paths)
  index.save(folder)
  Batch { number, index, slots }
}

// Whoever may change FOLDER may add a batch of their own, whatever this user's umask is.
fn make_holding(top: io.Folder) {
  claim never uses files except [
    files.read,
    io.Folder.make_folders,
    file_details.copy_permissions,
    file_details.set_metadata,
  ]

  top.make_folders(holding_name)
  made = top.subfolder(holding_name)

  // Someone may have just renamed a private folder to this name.
  if made.list_names().is_empty() and file_details.copy_permissions(top, made) {
    file_details.set_metadata(made, mode: file_details.metadata_of(top).mode | 0o700)
  }
}

pub fn Batch.old_path(self, slot: Slot) -> read OldPath { @index.paths[slot] }

// Here and in `put_back`, the folder stays open from the check to the move, so it can't be swapped.
pub fn Batch.take_in(self, top: io.Folder, slot: Slot) {
  top.with_parent(@old_path(slot), (parent, name) => {
    if @likeness(slot, parent) is :different { fail parent.error("", :changed) }
    parent.rename_new(name, "{slot}", durable: false, into: @slots)
  })
}

pub fn Batch.put_back(self, top: io.Folder, slot: Slot, demand: Demand) {
  // The folder that gets the branch has the inode and the time of creation that were recorded.
  claim before io.Folder.rename_new(_, _, _, _, into) {
    if demand is :certainty and @index.origins is some(recorded) {
      any origins.of(checked) returned found {
        into is some(target)
          and identical(target, checked)
          and recorded.get(slot) == some(some(found))
          and found.created is not none
      }
    }
  }

  if @index.origins is none or demand is :nothing {
    return @slots.rename_new("{slot}", @old_path(slot), durable: false, into: top)
  }

  top.with_parent(@old_path(slot), (parent, name) => {
    likeness = @likeness(slot, parent)
    if likeness is :different or (likeness is :unsure and demand is :certainty) {
      // Waiving the check wouldn't help a branch whose place is taken.
      if parent.exists(name) { fail parent.error(name, :exists) }
      fail WrongFolder { likeness }
    }

    @slots.rename_new("{slot}", name, durable: false, into: parent)
  })
}

// Compares the folder with the one that held the branch.
fn Batch.likeness(self, slot: Slot, folder: io.Folder) -> Likeness {
  recorded = @index.origins else return :unsure
  origins.compare(recorded[slot], origins.of(folder))
}

pub fn Batch.holds(self, slot: Slot) -> Bool { @slots.exists("{slot}") }
pub fn Batch.open_branch(self, slot: Slot) -> io.Folder { @slots.subfolder("{slot}") }

// Makes the moves of these branches durable, in either direction, and then tidies up.
pub fn Batch.finish(self, top: io.Folder, moved: [Slot]) {
  top.sync_all(Set.of(moved.map(slot => Text(parent_of(@old_path(slot))))).keys())
  @slots.sync()
  tidy(top, @number)
}

// Removes the batch if it's mine and is emptied, and then .hollow if that's empty.
pub fn tidy(top: io.Folder, number: Number) {
  found = file_details.metadata_in(top, path_of(number))
  if found is some(metadata) and metadata.kind is :folder and trust.is_mine(metadata) {
    remove_index_if_unused(top.subfolder(path_of(number)))
    _ = top.remove_folder_if_empty(path_of(number))
  }

  remove_if_empty(top)
}

// Another user's .hollow may be denied to this one, even before it's found not to be empty.
pub fn remove_if_empty(top: io.Folder) {
  _ = top.remove_folder_if_empty(holding_name) catch io.Error { reason: :denied, .. } { false }
  top.sync()  // A killed run may have removed it without a sync.
}

// No branch can arrive once branches/ is gone, even from another machine that the lock misses. A
// new batch gets branches/ before its index, so the index has to be seen first here.
fn remove_index_if_unused(batch: io.Folder) {
  claim never uses files except [files.read, io.Folder.remove_folder_if_empty, io.Folder.remove]
  claim before io.Folder.remove(_, name, _) {
    name == "old-paths.json" and last io.Folder.exists(_, "branches") returned false
  }

  names = batch.list_names()
  if names.any(name => name != index_name and name != slots_name) { return }

  _ = batch.remove_folder_if_empty(slots_name)
  if names.has(index_name) and not batch.exists(slots_name) { batch.remove(index_name) }
}

pub fn path_of(number: Number) -> Text { "{holding_name}/{number}" }

fn slot_named(name: Str) -> Slot? {
  if name == "0" or numbering.is_number(name) { Size.of(try name.to_int()) } else { none }
}
