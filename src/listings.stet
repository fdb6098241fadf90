// Finds what a walk has passed over in silence. A share may list a name and then say that there's
// no such thing, which a walk takes for a deletion. But what was deleted is no longer listed.
import system { OpenFile }
import unix { FileInfo }
import ./tree { Id }

// `withheld` entries can't be looked up. `unseen` ones can be now, and may just be new.
pub data Missed { withheld: List<unix.Entry> = [], unseen: List<unix.Entry> = [] }

// What a walk has visited, as far as it takes to tell what it missed. Each name comes with the
// folder that holds it.
pub type Visited {
  subfolders: Set<(Id, List<u8>)> = Set(),
  missing_files: Set<(Id, List<u8>)> = Set(),
}

pub fn Visited.new() -> Visited { Visited {} }

// Notes a subfolder that has been dealt with, or an entry that may be one.
pub fn Visited.note_subfolder(edit self, holder: Id, name: [u8]) {
  @subfolders.add((holder, copy name))
}

// Notes a file that was missing when it was to be opened.
pub fn Visited.note_missing_file(edit self, holder: Id, name: [u8]) {
  @missing_files.add((holder, copy name))
}

// Lists a walked folder again, for the subfolders that weren't visited and the files that were
// missing.
pub fn Visited.find_missed(self, id: Id, folder: OpenFile) -> Missed {
  var missed = Missed {}
  for entry in list(folder, entry => @may_have_missed(id, entry)) {
    match FileInfo.stat(folder.entry(entry.name), false) {
      :ok(found) => if found.kind is :folder or @was_missing(id, entry) {
        missed.unseen.push(entry)
      }
      :failed(:missing) => missed.withheld.push(entry)
      :failed(reason) => fail reason
    }
  }

  // One may have been deleted since that listing.
  if not missed.withheld.is_empty() {
    names = Set.of(missed.withheld.map(entry => entry.name))
    missed.withheld = list(folder, entry => names.has(entry.name))
  }

  missed
}

fn Visited.may_have_missed(self, id: Id, entry: unix.Entry) -> Bool {
  (entry.kind is :folder | :unknown and not @subfolders.has((id, entry.name)))
    or @was_missing(id, entry)
}

fn Visited.was_missing(self, id: Id, entry: unix.Entry) -> Bool {
  not @missing_files.is_empty() and @missing_files.has((id, entry.name))
}

// Returns the wanted entries, in byte order.
fn list(folder: OpenFile, is_wanted: fn(unix.Entry) -> Bool) -> List<unix.Entry> {
  var found = List<unix.Entry>(), is_first = true
  loop {
    match FileInfo.read_names(folder, is_first) {
      :ok([]) => return found.sorted_by(entry => entry.name[..])
      :ok(entries) => found.append(entries.filter(is_wanted))
      :failed(reason) => fail reason
    }

    is_first = false
  }
}
