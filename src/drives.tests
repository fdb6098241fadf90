// Builds trees on a test's disk.
import file_details
import io
import system

// Makes each entry, and the folders above it: "a/b/" is a folder, and "a/b" an empty file.
pub fn build(entries: [Str]) {
  for entry in entries {
    (folder, name) = entry.cut_last('/')
    io.make_folders(system.any_path(folder), durable: false)
    if name != "" { io.save(system.any_path(entry), "", durable: false) }
  }
}

pub fn set_mode(path: Str, mode: Int) { file_details.chmod(system.any_path(path), mode) }
