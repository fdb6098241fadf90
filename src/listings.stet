// Finds what a walk has passed over in silence. A share may list a name and then say that there's
// no such thing, which a walk takes for a deletion. But what was deleted is no longer listed.
import system { OpenFile }
import unix { FileInfo }
import ./tree { Id }

// `withheld` entries can't be looked up. `unseen` ones can be now, and may just be new.
pub data Missed { withheld: List<unix.Entry> = [], unseen: List<unix.Entry> = [] }

// Each name comes with the folder that holds it.
pub type Roll { ticked: Set<(Id, List<u8>)> = Set(), unopened: Set<(Id, List<u8>)> = Set() }

pub fn Roll.new() -> Roll { Roll {} }

// Says that a subfolder has been dealt with, or an entry that may be one.
pub fn Roll.tick(edit self, holder: Id, name: [u8]) { @ticked.add((holder, copy name)) }

// Says that a file was missing when it was to be opened.
pub fn Roll.doubt(edit self, holder: Id, name: [u8]) { @unopened.add((holder, copy name)) }

// Lists a walked folder again, for the subfolders that aren't ticked and the files in doubt.
pub fn Roll.missed(self, id: Id, folder: OpenFile) -> Missed {
  var missed = Missed {}
  for entry in list(folder, entry => @is_open_question(id, entry)) {
    match FileInfo.stat(folder.entry(entry.name), false) {
      :ok(found) => if found.kind is :folder or @is_in_doubt(id, entry) {
        missed.unseen.push(entry)
      }
      :failed(:missing) => missed.withheld.push(entry)
      :failed(reason) => fail reason
    }
  }

  // One may have been deleted since that listing.
  if not missed.withheld.is_empty() {
    names = Set.of(missed.withheld.map(entry => entry.name))
    missed.withheld = list(folder, entry => names.has(entry.name))
  }

  missed
}

fn Roll.is_open_question(self, id: Id, entry: unix.Entry) -> Bool {
  (entry.kind is :folder | :unknown and not @ticked.has((id, entry.name)))
    or @is_in_doubt(id, entry)
}

fn Roll.is_in_doubt(self, id: Id, entry: unix.Entry) -> Bool {
  not @unopened.is_empty() and @unopened.has((id, entry.name))
}

// Returns the wanted entries, in byte order.
fn list(folder: OpenFile, is_wanted: fn(unix.Entry) -> Bool) -> List<unix.Entry> {
  var found = List<unix.Entry>(), is_first = true
  loop {
    match FileInfo.read_names(folder, is_first) {
      :ok([]) => return found.sorted_by(entry => entry.name[..])
      :ok(entries) => found.append(entries.filter(is_wanted))
      :failed(reason) => fail reason
    }

    is_first = false
  }
}
