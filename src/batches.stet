// Makes and opens batches, and moves branches in and out of them. src/holding.stet shows the
// layout.
import file_details
import io
import system { FsError }
import ./holding { slots_name }
import ./numbering { Number }
import ./old_paths { Damaged, Index, OldPath }
import ./origins { Demand, Likeness }
import ./pathnames { parent_of }
import ./tidying
import ./trust { Doubt }

// A branch's position in its batch.
pub type Slot = Size

pub data NotPrivate {}

// The folder at a branch's old place can't be shown to be the one that held it.
pub data WrongFolder { likeness: Likeness }

// Why a batch can't be used. A `damaged` one has a branch whose old path isn't known.
pub type Refusal = untrusted(Doubt) | damaged | unreadable(FsError)

pub type Batch { pub readonly number: Number, pub readonly index: Index, slots: io.Folder }

// Returns the batch and its taken slots, in order, or none if it holds no branch.
pub fn open(top: io.Folder, number: Number) -> (Batch, List<Slot>)? {
  read_batch(top, number) catch e {
    match e {
      io.Error { reason: :missing, .. } => none
      io.Error(cause) => fail Refusal.unreadable(cause.reason)
      Damaged(_) => fail Refusal.damaged
      Doubt(doubt) => fail Refusal.untrusted(doubt)
      trust.PartWithheld(_) => fail Refusal.unreadable(:missing)
    }
  }
}

fn read_batch(top: io.Folder, number: Number) -> (Batch, List<Slot>)? {
  folder = try trust.open_batch(top, number)
  slots = folder.subfolder(slots_name)
  taken = slots.list_names().filter_map(name => slot_named(name)).sorted()
  last = try taken.last()
  index = old_paths.load(folder) else {
    // Another run may have just emptied the batch.
    if not slots.exists("{last}") { return none }
    fail Damaged {}
  }

  if last >= index.paths.size { fail Damaged {} }
  (Batch { number, index, slots }, taken)
}

// Makes the next batch, with an empty slot for each path.
pub fn create(top: io.Folder, paths: [OldPath]) -> Batch {
  claim if succeeds {
    result.index.paths == paths and Index.save(result.index, _) returned _
  }

  number = numbering.after(holding.numbers(top).first())
  fill(top, number, paths) catch e {
    tidying.tidy(top, number) catch _ {}  // The first failure is the one to report.
    fail e
  }
}

fn fill(top: io.Folder, number: Number, paths: [OldPath]) -> Batch {
  if not holding.exists(top) { holding.make(top) }

  top.make_folders(holding.path_of(number), mode: 0o700)
  folder = top.subfolder(holding.path_of(number))
  if not trust.is_private(file_details.metadata_of(folder)) { fail NotPrivate {} }

  folder.make_folders(slots_name, mode: 0o700)
  slots = folder.subfolder(slots_name)
  index = Index.of(top, paths)
  index.save(folder)
  Batch { number, index, slots }
}

pub fn Batch.old_path(self, slot: Slot) -> read OldPath { @index.paths[slot] }

// Here and in `put_back`, the folder stays open from the check to the move, so it can't be swapped.
pub fn Batch.take_in(self, top: io.Folder, slot: Slot) {
  top.with_parent(@old_path(slot), (parent, name) => {
    if @likeness(slot, parent) is :different { fail parent.error("", :changed) }
    parent.rename_new(name, "{slot}", durable: false, into: @slots)
  })
}

pub fn Batch.put_back(self, top: io.Folder, slot: Slot, demand: Demand) {
  // The folder that gets the branch has the inode and the time of creation that were recorded.
  claim before io.Folder.rename_new(_, _, _, _, into) {
    if demand is :certainty and @index.origins is some(recorded) {
      any origins.of(checked) returned found {
        into is some(target)
          and identical(target, checked)
          and recorded.get(slot) == some(some(found))
          and found.created is not none
      }
    }
  }

  if @index.origins is none or demand is :nothing {
    return @slots.rename_new("{slot}", @old_path(slot), durable: false, into: top)
  }

  top.with_parent(@old_path(slot), (parent, name) => {
    likeness = @likeness(slot, parent)
    if likeness is :different or (likeness is :unsure and demand is :certainty) {
      // Waiving the check wouldn't help a branch whose place is taken.
      if parent.exists(name) { fail parent.error(name, :exists) }
      fail WrongFolder { likeness }
    }

    @slots.rename_new("{slot}", name, durable: false, into: parent)
  })
}

// Compares the folder with the one that held the branch.
fn Batch.likeness(self, slot: Slot, folder: io.Folder) -> Likeness {
  recorded = @index.origins else return :unsure
  origins.compare(recorded[slot], origins.of(folder))
}

pub fn Batch.holds(self, slot: Slot) -> Bool { @slots.exists("{slot}") }
pub fn Batch.open_branch(self, slot: Slot) -> io.Folder { @slots.subfolder("{slot}") }

// Makes the moves of these branches durable, in either direction, and then tidies up.
pub fn Batch.finish(self, top: io.Folder, moved: [Slot]) {
  top.sync_all(Set.of(moved.map(slot => Text(parent_of(@old_path(slot))))).keys())
  @slots.sync()
  tidying.tidy(top, @number)
}

fn slot_named(name: Str) -> Slot? {
  if name == "0" or numbering.is_number(name) { Size.of(try name.to_int()) } else { none }
}
