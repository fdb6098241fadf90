// Tells whether a folder is the very one that a branch was taken from, whatever its path is now.
import file_details
import io
import unix { FileInfo }

// A deleted folder's inode is used again, so it takes the time of creation to be sure. The device
// is left out, since its number may change whenever the drive is mounted.
pub data Origin { inode: Int, created: Int? }

pub type Likeness = same | unsure | different

// How sure to be of a folder. A run that saw it a moment ago needs only `no_sign_of_change`.
pub type Demand = certainty | no_sign_of_change | nothing

pub fn of(folder: io.Folder) -> Origin {
  created = match FileInfo.id_of(folder.handle) {
    :ok(identity) if identity.created != 0 => identity.created  // Some drives say 0 for none.
    :failed(reason) => fail folder.error("", reason)
    else => none
  }

  Origin { inode: file_details.metadata_of(folder).inode, created }
}

// `recorded` is none if the folder couldn't be looked at then.
pub fn compare(recorded: Origin?, found: Origin) -> Likeness {
  claim (result is :same) == (recorded == found and found.created is not none)

  before = recorded else return :different
  if before.inode != found.inode { return :different }
  if before.created is none or found.created is none { return :unsure }
  if before.created == found.created { :same } else { :different }
}
