// Makes and opens batches, and moves branches in and out. src/holding.stet shows their layout.
import file_details
import io
import system { FsError }
import ./holding { slots_name }
import ./numbering { Number }
import ./old_paths { Damaged, Index, OldPath }
import ./origins { Mismatch }
import ./pathnames { parent_of }
import ./tidying
import ./trust { Doubt }

// A branch's position in its batch.
pub type Slot = Size

pub data NotPrivate {}

// Why a batch can't be used. A `damaged` one has a branch whose old path isn't known.
pub type Refusal = untrusted(Doubt) | damaged | unreadable(FsError)

pub type Batch { pub readonly number: Number, pub readonly index: Index, slots: io.Folder }

// Returns the batch and its taken slots, in order, or none if it holds no branch.
pub fn open(top: io.Folder, number: Number) -> (Batch, List<Slot>)? {
  read_batch(top, number) catch e {
    match e {
      io.Error { reason: :missing, .. } => none
      io.Error(cause) => fail Refusal.unreadable(cause.reason)
      Damaged(_) => fail Refusal.damaged
      Doubt(doubt) => fail Refusal.untrusted(doubt)
      trust.PartWithheld(_) => fail Refusal.unreadable(:missing)
    }
  }
}

fn read_batch(top: io.Folder, number: Number) -> (Batch, List<Slot>)? {
  folder = try trust.open_batch(top, number)
  slots = folder.subfolder(slots_name)
  taken = slots.list_names().filter_map(name => slot_named(name)).sorted()
  last = try taken.last()
  index = old_paths.load(folder) else {
    // Another run may have just emptied the batch.
    if not slots.exists("{last}") { return none }
    fail Damaged {}
  }

  if last >= index.paths.size { fail Damaged {} }
  (Batch { number, index, slots }, taken)
}

// Makes the next batch, with an empty slot for each path.
pub fn create(top: io.Folder, paths: [OldPath]) -> Batch {
  claim if succeeds {
    result.index.paths == paths and Index.save(result.index, _) returned _
  }

  number = numbering.after(holding.numbers(top).first())
  fill(top, number, paths) catch e {
    tidying.tidy(top, number) catch _ {}  // The first failure is the one to report.
    fail e
  }
}

fn fill(top: io.Folder, number: Number, paths: [OldPath]) -> Batch {
  if not holding.exists(top) { holding.make(top) }

  top.make_folders(holding.path_of(number), mode: 0o700)
  folder = top.subfolder(holding.path_of(number))
  if not trust.is_private(file_details.metadata_of(folder)) { fail NotPrivate {} }

  folder.make_folders(slots_name, mode: 0o700)
  slots = folder.subfolder(slots_name)
  index = Index.of(top, paths)
  index.save(folder)
  Batch { number, index, slots }
}

pub fn Batch.old_path(self, slot: Slot) -> read OldPath { @index.paths[slot] }

// In each of the three moves below, the folder stays open from the check to the move, so it can't
// be swapped. A clearing recorded that folder a moment ago, so it goes on if the drive can't tell.
pub fn Batch.take_in(self, top: io.Folder, slot: Slot) {
  top.with_parent(@old_path(slot), (parent, name) => {
    if @mismatch(slot, parent) is some(:another_folder) { fail parent.error("", :changed) }
    parent.rename_new(name, "{slot}", durable: false, into: @slots)
  })
}

// Takes back a move of the clearing that's still running.
pub fn Batch.put_straight_back(self, top: io.Folder, slot: Slot) {
  top.with_parent(@old_path(slot), (parent, name) => {
    if @mismatch(slot, parent) is some(:another_folder) {
      fail parent.error(name, if parent.exists(name) { :exists } else { :changed })
    }

    @slots.rename_new("{slot}", name, durable: false, into: parent)
  })
}

// Fails with a Mismatch unless the folder is surely the right one, or `anyway` waives that check.
pub fn Batch.put_back(self, top: io.Folder, slot: Slot, anyway: Bool) {
  // The folder that gets the branch has the inode and the time of creation that were recorded.
  claim before io.Folder.rename_new(_, _, _, _, into) {
    anyway
      or Index.record_of(@index, slot) returned :older_batch
      or any origins.of(checked) returned found {
        into is some(target)
          and identical(target, checked)
          and Index.record_of(@index, slot) returned :known(found)
          and found.created is not none
      }
  }

  // With no check to make, the folder isn't opened, since it may be writable but not readable.
  if anyway or @index.record_of(slot) is :older_batch {
    return @slots.rename_new("{slot}", @old_path(slot), durable: false, into: top)
  }

  top.with_parent(@old_path(slot), (parent, name) => {
    if @mismatch(slot, parent) is some(mismatch) {
      // Waiving the check wouldn't help a branch whose place is taken.
      if parent.exists(name) { fail parent.error(name, :exists) }
      fail mismatch
    }

    @slots.rename_new("{slot}", name, durable: false, into: parent)
  })
}

fn Batch.mismatch(self, slot: Slot, folder: io.Folder) -> Mismatch? {
  origins.mismatch(@index.record_of(slot), origins.of(folder))
}

pub fn Batch.holds(self, slot: Slot) -> Bool { @slots.exists("{slot}") }
pub fn Batch.open_branch(self, slot: Slot) -> io.Folder { @slots.subfolder("{slot}") }

// Makes the moves of these branches durable, in either direction, and then tidies up.
pub fn Batch.finish(self, top: io.Folder, moved: [Slot]) {
  top.sync_all(Set.of(moved.map(slot => Text(parent_of(@old_path(slot))))).keys())
  @slots.sync()
  tidying.tidy(top, @number)
}

fn slot_named(name: Str) -> Slot? {
  if name == "0" or numbering.is_number(name) { Size.of(try name.to_int()) } else { none }
}
