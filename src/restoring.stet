// Finds the held branches, and puts them back.
import io
import system { FsError }
import ./batches { Refusal, Slot }
import ./holding
import ./numbering { Number }
import ./old_paths { OldPath }
import ./origins { Mismatch }
import ./places
import ./tidying

pub data Held { batch: Number, path: OldPath }

// A batch that was passed over.
pub data Skipped { batch: Number, why: Refusal }

pub data Listing { held: List<Held> = [], skipped: List<Skipped> = [] }

// Why a branch stays held.
pub type Hindrance = wrong_folder(Mismatch) | unmovable(FsError)

// `unfinished` has each failure to sync the moves, or to remove what they emptied.
pub data Restoration {
  returned: List<OldPath> = [],
  stayed: List<(Held, Hindrance)> = [],
  skipped: List<Skipped> = [],
  unfinished: List<io.Error> = [],
}

// The newest batch comes first, and each is in the order of its table.
pub fn list(top: io.Folder) -> Listing {
  var listing = Listing {}
  for number in holding.numbers(top) {
    found = batches.open(top, number) catch why {
      listing.skipped.push(Skipped { batch: number, why })
      continue
    }

    (batch, slots) = found else continue
    for slot in slots {
      listing.held.push(Held { batch: number, path: batch.old_path(slot) })
    }
  }

  listing
}

// Puts back the newest batch of this user's that holds anything.
pub fn undo(top: io.Folder, anyway: Bool) -> Restoration {
  var done = Restoration {}
  for number in holding.numbers(top) {
    done.put_back(top, number, anyway, _ => true)
    if done.has_found_any() { return done }
  }

  tidying.remove_holding_if_empty(top) catch e { done.unfinished.push(e) }
  done
}

// Puts back each branch whose old path is `wanted`, is below it or contains it. `top_path` is the
// path that `top` was opened by.
pub fn restore(top: io.Folder, top_path: Path, wanted: Str, anyway: Bool) -> Restoration {
  top_place = places.of_folder(top_path)
  old_places = list(top).held.map(branch => "{top_place}/{branch.path}")
  readings = places.readings(wanted)
  chosen = readings.first_where(place => old_places.any(each => places.overlap(each, place)))

  var done = Restoration {}
  for number in holding.numbers(top) {
    done.put_back(top, number, anyway, path => {
      chosen is some(place) and places.overlap("{top_place}/{path}", place)
    })
  }

  tidying.remove_holding_if_empty(top) catch e { done.unfinished.push(e) }
  done
}

pub fn Listing.is_complete(self) -> Bool { not @skipped.any(is_failure) }

// Whether there was a branch to put back, or may have been.
pub fn Restoration.has_found_any(self) -> Bool {
  not @returned.is_empty() or not @stayed.is_empty() or @skipped.any(is_failure)
}

pub fn Restoration.is_complete(self) -> Bool {
  @stayed.is_empty() and @unfinished.is_empty() and not @skipped.any(is_failure)
}

fn Restoration.put_back(
  edit self,
  top: io.Folder,
  number: Number,
  anyway: Bool,
  is_wanted: fn(Str) -> Bool,
) {
  found = batches.open(top, number) catch why {
    @skipped.push(Skipped { batch: number, why })
    return
  }

  // A killed run may have left a batch with no branch.
  (batch, slots) = found else {
    tidying.tidy(top, number) catch e { @unfinished.push(e) }
    return
  }

  var moved = List<Slot>()
  for slot in slots.filter(each => is_wanted(batch.old_path(each))) {
    path = batch.old_path(slot)
    batch.put_back(top, slot, anyway) catch e {
      why: Hindrance = match e {
        Mismatch(mismatch) => :wrong_folder(mismatch)
        io.Error(cause) => :unmovable(cause.reason)
      }

      @stayed.push((Held { batch: number, path }, why))
      continue
    }

    moved.push(slot)
    @returned.push(path)
  }

  if not moved.is_empty() {
    batch.finish(top, moved) catch e { @unfinished.push(e) }
  }
}

// A batch that may be someone else's work is no failure of this user's run.
fn is_failure(skipped: Skipped) -> Bool { skipped.why is not :untrusted(_) }
