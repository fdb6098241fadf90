// Recognizes the folders that a keep-with rule covers, from the entries that they hold.
import ./entries { Entry }
import ./rules { Layout, Part }
import ./tree { Id }

// Whether the folder directly holds a match for every pattern of some rule.
pub spec fn is_covered(layouts: [Layout], met: [Entry], id: Int) -> Bool {
  any layout in layouts {
    every part in layout { holds(met, id, part) }
  }
}

spec fn holds(met: [Entry], id: Int, part: Part) -> Bool {
  any entry in met {
    entry.holder == id and part.matches(entry.name, entry.is_folder)
  }
}

// `clues` has the first entry of a folder that matched each part. Only proofs keep the others, so
// memory doesn't grow with the number of files.
pub type Finder {
  pub readonly layouts: [Layout],
  clues: Map<Id, List<Entry>> = Map(),
  pub readonly met: ProofOnly<List<Entry>> = proof_only([]),
}
  claim every id, clues in @clues {
    every clue in clues { clue.holder == id and @met.has(clue) }
  }
  claim every entry in @met {
    every layout in @layouts {
      every part in layout {
        if part.matches(entry.name, entry.is_folder) {
          holds(@clues.get(entry.holder) else [], entry.holder, part)
        }
      }
    }
  }

pub fn Finder.new(layouts: [Layout]) -> Finder { Finder { layouts } }

// Returns whether the entry is a new clue, and its folder is now covered.
pub fn Finder.add(edit self, entry: Entry) -> Bool {
  claim @met == old @met + [entry] and identical(@layouts, old @layouts)
  claim is_covered(@layouts, @met, entry.holder)
    == (result or is_covered(@layouts, old @met, entry.holder))

  is_clue = @layouts.any(layout => layout.any(part => {
    part.matches(entry.name, entry.is_folder) and not @has_clue(entry.holder, part)
  }))

  @met = proof_only(@met + [entry])
  if not is_clue { return false }

  @clues.get_or_insert(entry.holder, []).push(entry)
  @layouts.any(layout => layout.all(part => @has_clue(entry.holder, part)))
}

fn Finder.has_clue(self, id: Id, part: Part) -> Bool {
  clues = @clues.get(id) else return false
  clues.any(clue => part.matches(clue.name, clue.is_folder))
}
