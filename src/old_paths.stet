// Stores a batch's list of where its branches came from. It's saved once, and never changes.
import io
import json { Json }
import ./holding { index_name }
import ./origins { Origin, Record }
import ./pathnames { parent_of }
import ./rules { holding_name }

// A path below FOLDER that a survey could list.
pub type OldPath = Text where is_listable(it)

// `origins` has the folder that held each path, as it's saved. `record_of` says what that means.
pub type Index { pub readonly paths: List<OldPath>, origins: List<Origin?>? = none }
Index is Json { is_saved = true }

pub data Damaged {}

// Records the folder that holds each path now. One that can't be looked at gets no origin.
pub fn Index.of(top: io.Folder, paths: [OldPath]) -> Index {
  var known = Map<Text, Origin?>()
  folders = paths.map(path => known.get_or_insert_by(parent_of(path), () => {
    top.with_parent(path, (parent, _) => some(origins.of(parent))) catch _ { none }
  }))

  Index { paths, origins: folders }
}

// Returns what's known of the folder that held the path at this position.
pub fn Index.record_of(self, at: Size) -> Record {
  claim (result is :older_batch) == (@origins is none)
  claim if result is :known(origin) {
    @origins is some(saved) and saved.get(at) == some(some(origin))
  }

  folders = @origins else return :older_batch
  :known(folders[at] else return :unreadable)
}

// This saves in place, so that a kill leaves no draft behind.
pub fn Index.save(self, batch: io.Folder) {
  claim never uses files except [io.Folder.create_new, io.File.add, io.File.sync, io.Folder.sync]
  claim if succeeds { io.File.sync returned _ and io.Folder.sync returned _ }

  file = batch.create_new(index_name, replacing: none, mode: 0o600)
  file.add(json.encode(self))
  file.sync()
  batch.sync()
}

// Returns none if the batch has no list.
pub fn load(batch: io.Folder) -> Index? {
  saved = batch.read(index_name) catch io.Error { reason: :missing, .. } { return none }
  index = json.decode_saved<Index>(saved) catch json.Error(_) { fail Damaged {} }
  if index.origins is some(folders) and folders.size != index.paths.size { fail Damaged {} }
  index
}

fn is_listable(path: Str) -> Bool {
  path.split('/').all(name => name != "" and name != "." and name != ".." and name != holding_name)
}

test is_listable {
  "a"           => true
  "a/.b/..c"    => true
  ""            => false
  "/a"          => false
  "a/"          => false
  "a/./b"       => false
  "a/../.."     => false
  "a/.hollow/1" => false
}
