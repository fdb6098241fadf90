// Judges whether a batch is the work of this user's own clearing. Owning it isn't enough, since
// others may rename any folder that they can write in, and so plant it in .hollow.
import file_details
import io
import unix { Metadata, Process }
import ./holding { index_name, slots_name }
import ./numbering { Number }
import ./rules { holding_name }

// Why a batch may be someone else's work.
pub type Doubt = not_mine | open_to_others | list_not_mine

// A share lists some part of the batch but won't show it, so the batch can't be judged.
pub data PartWithheld {}

// Opens the batch's folder, or fails with a Doubt. Returns none if no real folder has its name.
pub fn open_batch(top: io.Folder, number: Number) -> io.Folder? {
  // Another user's batch may not open at all, and one may be swapped as it's opened. So it's judged
  // both before and after.
  named = try look_up(top.subfolder(holding_name), number)
  if named.kind is not :folder { return none }
  if doubt_about(named) is some(doubt) { fail doubt }

  batch = top.subfolder(holding.path_of(number))
  opened = file_details.metadata_of(batch)
  if doubt_about(opened) is some(doubt) { fail doubt }

  // Some drives give every file an open mode, which only matters if others can get to it.
  if look_up(batch, index_name) is some(index) {
    if not is_mine(index) { fail Doubt.list_not_mine }
    if lets_others_write(index) and lets_others_enter(opened) { fail Doubt.open_to_others }
  }

  if look_up(batch, slots_name) is some(slots) and doubt_about(slots) is not none {
    fail Doubt.open_to_others
  }

  batch
}

pub fn is_mine(metadata: Metadata) -> Bool { metadata.user == Process.user() }
pub fn is_private(metadata: Metadata) -> Bool { is_mine(metadata) and (metadata.mode & 0o077) == 0 }

fn doubt_about(folder: Metadata) -> Doubt? {
  if not is_mine(folder) { return :not_mine }
  if lets_others_write(folder) { :open_to_others } else { none }
}

// The group's bits also cover whoever a POSIX ACL names.
fn lets_others_write(metadata: Metadata) -> Bool { (metadata.mode & 0o022) != 0 }
fn lets_others_enter(metadata: Metadata) -> Bool { (metadata.mode & 0o011) != 0 }

// Returns none only if the name is really gone.
fn look_up(folder: io.Folder, name: Str) -> Metadata? {
  if file_details.metadata_in(folder, name) is some(found) { return found }
  if not folder.list_names().has(name) { return none }

  // Another run may have just made it.
  file_details.metadata_in(folder, name) else fail PartWithheld {}
}
