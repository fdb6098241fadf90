// Builds trees on a test's disk, and makes that disk act as real ones do.
import file_details
import io
import system { OpenFile }
import unix { FileInfo }

// Makes each entry, and the folders above it: "a/b/" is a folder, "a/b" an empty file, "a/b|" a
// pipe, and "a/b -> c" a link.
pub fn build(entries: [Str]) {
  for entry in entries {
    (path, link_target) = entry.cut_text(" -> ")
    (folder, name) = path.cut_last('/')
    io.make_folders(system.any_path(folder), durable: false)
    if link_target is some(target) {
      file_details.make_symlink(system.any_path(target), system.any_path(path))
    } else if path.strip_suffix("|") is some(pipe) {
      file_details.make_pipe(system.any_path(pipe), 0o644)
    } else if name != "" {
      io.save(system.any_path(path), "", durable: false)
    }
  }
}

pub fn set_mode(path: Str, mode: Int) { file_details.chmod(system.any_path(path), mode) }
pub fn give_away(path: Str) { file_details.chown(system.any_path(path), 1000, none) }

// Returns the path from the folder to everything below it.
pub fn paths_in(folder: Str) -> List<Text> {
  io.Folder.open_to_read(system.any_path(folder)).walk(enter: _ => true).map(entry => entry.name)
}

// Makes the simulated disk act as a share does with a name that it can't spell. An entry that's
// stored as "a?" is listed as "a", so each lookup of it says that there's no such thing. For "a??",
// the listing doesn't give its kind either.
pub data WithheldNames {}

pub WithheldNames is FileInfo {
  fn read_folder(self, folder: OpenFile) -> FileInfo.read_folder {
    answer = FileInfo.read_folder(folder)
    if answer is :ok(entries) { :ok(entries.map(misspelled)) } else { answer }
  }

  fn read_names(self, folder: OpenFile, start: Bool) -> FileInfo.read_names {
    answer = FileInfo.read_names(folder, start)
    if answer is :ok(entries) { :ok(entries.map(misspelled)) } else { answer }
  }

  forward stat, stat_of, open_parent, read_link_in, disk_space, get_attribute
  forward read_attributes, check_access, has_writer_in, real_path_of, take_cause, forget_causes
  forward are_new_files_private, id_of
}

fn misspelled(entry: unix.Entry) -> unix.Entry {
  kind: system.FileKind = if entry.name.ends_with("??") { :unknown } else { entry.kind }
  unix.Entry { name: entry.name.trim_chars("?"), kind }
}

// The simulated disk has no times of creation. One will do, since it never reuses an inode.
pub data CreationTimes {}

pub CreationTimes is FileInfo {
  fn id_of(self, file: OpenFile) -> FileInfo.id_of {
    answer = FileInfo.id_of(file)
    if answer is :unsupported { :ok(unix.FileIdentity { mount: 1, created: 1 }) } else { answer }
  }

  forward stat, stat_of, open_parent, read_link_in, disk_space, get_attribute
  forward read_attributes, check_access, has_writer_in, real_path_of, take_cause, forget_causes
  forward are_new_files_private, read_folder, read_names
}
