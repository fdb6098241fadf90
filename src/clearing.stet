// Moves the listed branches into a new batch, and leaves those that turn out to be needed.
import io
import system { FsError }
import ./branches { Branch }
import ./holding { Batch, Number, OldPath, Slot }
import ./recheck { Obstacle }
import ./rules { Rules }
import ./survey { Survey }
import ./tree { Tree }

pub type Cause = obstacle(Obstacle) | unmovable(FsError)

// `stuck` says why the branch couldn't be put straight back, if it's still held.
pub data Left { path: OldPath, cause: Cause, stuck: FsError? }

// `unfinished` is a failure to sync the moves, or to remove a batch that got no branch.
pub data Clearing { batch: Number, count: Size, left: List<Left>, unfinished: io.Error? }

// Fails only before any branch has moved.
pub fn run(top: io.Folder, surveyed: Survey, branches: [Branch], rules: Rules) -> Clearing {
  paths = branches.map(branch => OldPath(surveyed.tree.path(branch.root)))
  var clearer = Clearer {
    top,
    tree: surveyed.tree,
    branches,
    rules,
    batch: holding.create(top, paths),
  }

  for slot in 0..branches.size {
    clearer.clear(slot) catch cause { clearer.leave(slot, cause) }
  }

  var unfinished: io.Error? = none
  clearer.batch.finish(top, clearer.moved.keys()) catch e { unfinished = e }
  Clearing {
    batch: clearer.batch.number,
    count: branches.size - clearer.left.size,
    left: clearer.left.keys().sorted().map(slot => clearer.left[slot]),
    unfinished,
  }
}

// `moved` has each branch whose move was tried, since even one that fails may have been made.
type Clearer {
  top: read io.Folder,
  tree: read Tree,
  branches: [Branch],
  rules: read Rules,
  batch: Batch,
  moved: Set<Slot> = Set(),
  left: Map<Slot, Left> = Map(),
}

// The look after the move is the one that counts, since nobody else can reach the branch by its
// path then. The one before keeps a file that's already there from going away even for a moment.
fn Clearer.clear(edit self, slot: Slot) {
  is_cache = @tree.folders[@branches[slot].root].facts.is_cache
  @look(is_cache, () => @top.subfolder(@batch.paths[slot]))
  _ = @moved.add(slot)
  @batch.take_in(@top, slot) catch e { fail Cause.unmovable(e.reason) }
  @look(is_cache, () => @batch.open_branch(slot))
}

fn Clearer.look(self, is_cache: Bool, open: fn() -> io.Folder fails io.Error) {
  recheck.check(open(), is_cache, @rules) catch e {
    fail Cause.obstacle(match e {
      Obstacle(obstacle) => obstacle
      io.Error(cause) => :unreadable("", cause.reason)
    })
  }
}

fn Clearer.leave(edit self, slot: Slot, cause: Cause) {
  var stuck: FsError? = none
  if @moved.has(slot) {
    (if @batch.holds(slot) { @batch.put_back(@top, slot) }) catch e { stuck = e.reason }
  }

  @left[slot] = Left { path: @batch.paths[slot], cause, stuck }
}
