// Removes what's left of a batch that holds no branch, and of a .hollow that holds no batch.
import file_details
import io
import ./holding { index_name, path_of, slots_name }
import ./numbering { Number }
import ./rules { holding_name }
import ./trust

// Removes the batch if it's mine and is emptied, and then .hollow if that's empty.
pub fn tidy(top: io.Folder, number: Number) {
  found = file_details.metadata_in(top, path_of(number))
  if found is some(metadata) and metadata.kind is :folder and trust.is_mine(metadata) {
    remove_index_if_unused(top.subfolder(path_of(number)))
    _ = top.remove_folder_if_empty(path_of(number))
  }

  remove_holding_if_empty(top)
}

// Another user's .hollow may be denied to this one, even before it's found not to be empty.
pub fn remove_holding_if_empty(top: io.Folder) {
  _ = top.remove_folder_if_empty(holding_name) catch io.Error { reason: :denied, .. } { false }
  top.sync()  // A killed run may have removed it without a sync.
}

// No branch can arrive once branches/ is gone, even from another machine that the lock misses. A
// new batch gets branches/ before its index, so the index has to be seen first here.
fn remove_index_if_unused(batch: io.Folder) {
  claim never uses files except [files.read, io.Folder.remove_folder_if_empty, io.Folder.remove]
  claim before io.Folder.remove(_, name, _) {
    name == "old-paths.json" and last io.Folder.exists(_, "branches") returned false
  }

  names = batch.list_names()
  if names.any(name => name != index_name and name != slots_name) { return }

  _ = batch.remove_folder_if_empty(slots_name)
  if names.has(index_name) and not batch.exists(slots_name) { batch.remove(index_name) }
}
