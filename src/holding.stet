// Looks after FOLDER/.hollow, where cleared branches are held. A batch is a private folder there:
//
//     .hollow/7/old-paths.json   the path and the folder that each branch came from, in the
//                                order of the table
//     .hollow/7/branches/0       the first of those branches, while it's held
//
// The paths are saved before any branch moves, and never change. A branch is held just if its slot
// in branches/ is taken. So one rename clears it or puts it back, and a kill needs no repair.
import file_details
import io
import ./numbering { Number }
import ./rules { holding_name }

pub const index_name: Str = "old-paths.json"
pub const slots_name: Str = "branches"

pub fn view(path: Path) -> io.Folder { io.Folder.open_to_read(path) }

// Opens FOLDER to change it, once any other run that's changing it has ended.
pub fn lock(path: Path) -> (io.Folder, io.Lock) {
  top = io.Folder.open_to_edit(path)
  turn = top.lock()
  _ = exists(top)
  (top, turn)
}

// Whether there's a .hollow. Fails if something other than a real folder has its name.
pub fn exists(top: io.Folder) -> Bool {
  found = top.stat(holding_name) else return false
  if found.kind is not :folder { fail top.error(holding_name, :not_folder) }
  true
}

// Returns the numbers that are taken, with the highest first.
pub fn numbers(top: io.Folder) -> List<Number> {
  if exists(top) { numbering.among(top.list_names(holding_name)) } else { [] }
}

// Whoever may change FOLDER may add a batch of their own, whatever this user's umask is.
pub fn make(top: io.Folder) {
  claim never uses files except [
    files.read,
    io.Folder.make_folders,
    file_details.copy_permissions,
    file_details.set_metadata,
  ]

  top.make_folders(holding_name)
  made = top.subfolder(holding_name)

  // Someone may have just renamed a private folder to this name.
  if made.list_names().is_empty() and file_details.copy_permissions(top, made) {
    file_details.set_metadata(made, mode: file_details.metadata_of(top).mode | 0o700)
  }
}

pub fn path_of(number: Number) -> Text { "{holding_name}/{number}" }
