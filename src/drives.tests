// Builds trees on a test's disk.
import file_details
import io
import system

// Makes each entry, and the folders above it: "a/b/" is a folder, "a/b" an empty file, "a/b|" a
// pipe, and "a/b -> c" a link.
pub fn build(entries: [Str]) {
  for entry in entries {
    (path, link_target) = entry.cut_text(" -> ")
    (folder, name) = path.cut_last('/')
    io.make_folders(system.any_path(folder), durable: false)
    if link_target is some(target) {
      file_details.make_symlink(system.any_path(target), system.any_path(path))
    } else if path.strip_suffix("|") is some(pipe) {
      file_details.make_pipe(system.any_path(pipe), 0o644)
    } else if name != "" {
      io.save(system.any_path(path), "", durable: false)
    }
  }
}

pub fn set_mode(path: Str, mode: Int) { file_details.chmod(system.any_path(path), mode) }
pub fn give_away(path: Str) { file_details.chown(system.any_path(path), 1000, none) }

// Returns the path from the folder to everything below it.
pub fn paths_in(folder: Str) -> List<Text> {
  io.Folder.open_to_read(system.any_path(folder)).walk(enter: _ => true).map(entry => entry.name)
}
