// Tells whether a folder is the very one that a branch was taken from, whatever its path is now.
import file_details
import io
import unix { FileInfo }

// A deleted folder's inode is used again, so it takes the time of creation to be sure. The device
// is left out, since its number may change whenever the drive is mounted.
pub data Origin { inode: Int, created: Int? }

// What a batch knows of the folder that held a branch.
pub type Record =
  | known(Origin)
  | unreadable   // It couldn't be looked at as the batch was made, so no folder matches.
  | older_batch  // The batch is from before folders were recorded, so there's nothing to check.

// Why a folder can't be shown to be the one that held a branch.
pub type Mismatch = another_folder | cannot_tell

pub fn of(folder: io.Folder) -> Origin {
  created = match FileInfo.id_of(folder.handle) {
    :ok(identity) if identity.created != 0 => identity.created  // Some drives say 0 for none.
    :failed(reason) => fail folder.error("", reason)
    else => none
  }

  Origin { inode: file_details.metadata_of(folder).inode, created }
}

// Returns none if the folder that was found passes the check.
pub fn mismatch(record: Record, found: Origin) -> Mismatch? {
  claim (result is none)
    == (record is :older_batch or (record == :known(found) and found.created is not none))

  match record {
    :older_batch => none
    :unreadable => :another_folder
    :known(before) if before.inode != found.inode => :another_folder
    :known(before) if before.created is none or found.created is none => :cannot_tell
    :known(before) => if before.created == found.created { none } else { :another_folder }
  }
}

test "a folder passes just if its inode and its time of creation are those that were recorded" {
  timed = Origin { inode: 1, created: 5 }
  timeless = Origin { inode: 1, created: none }
  expect mismatch(:known(timed), timed) is none
  expect mismatch(:known(timed), Origin { inode: 1, created: 6 }) == :another_folder
  expect mismatch(:known(timeless), Origin { inode: 2, created: none }) == :another_folder
  expect mismatch(:known(timeless), timed) == :cannot_tell
  expect mismatch(:known(timed), timeless) == :cannot_tell
  expect mismatch(:unreadable, timed) == :another_folder
  expect mismatch(:older_batch, timeless) is none
}
