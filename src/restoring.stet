// Finds the held branches, and puts them back.
import io
import ./holding { Number, OldPath, Refusal }

pub data Held { batch: Number, path: OldPath }

// A batch that was passed over.
pub data Skipped { batch: Number, why: Refusal }

pub data Listing { held: List<Held> = [], skipped: List<Skipped> = [] }

// The newest batch comes first, and each is in the order of its table.
pub fn list(top: io.Folder) -> Listing {
  var listing = Listing {}
  for number in holding.numbers(top) {
    found = holding.open(top, number) catch why {
      listing.skipped.push(Skipped { batch: number, why })
      continue
    }

    (batch, slots) = found else continue
    for slot in slots {
      listing.held.push(Held { batch: number, path: batch.paths[slot] })
    }
  }

  listing
}

// Another user's batch is no failure of this user's run.
pub fn is_failure(skipped: Skipped) -> Bool { skipped.why is not :not_mine }
