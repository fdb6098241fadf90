// Moves the listed branches into a new batch, and leaves those that turn out to be needed.
import file_details
import io
import system { FsError }
import ./batches { Batch, Slot }
import ./branches { Branch }
import ./links { Identity, Tracer }
import ./numbering { Number }
import ./old_paths { OldPath }
import ./recheck { Obstacle }
import ./rules { Rules }
import ./survey { Survey }
import ./tree { Id, Tree }

// `link` is the path from FOLDER to a link in another branch that's left.
pub type Cause = obstacle(Obstacle) | unmovable(FsError) | needed(link: Text)

// `stuck` says why the branch couldn't be put straight back, if it's still held.
pub data Left { path: OldPath, cause: Cause, stuck: FsError? }

// `unfinished` is a failure to sync the moves, or to remove a batch that got no branch.
pub data Clearing { batch: Number, count: Size, left: List<Left>, unfinished: io.Error? }

// Fails only before any branch has moved.
pub fn run(top: io.Folder, surveyed: Survey, branches: [Branch], rules: Rules) -> Clearing {
  // A branch only moves once its old path is saved.
  claim before batches.Batch.take_in(batch, _, _) {
    old_paths.Index.save(batch.index, _) returned _
  }

  claim if fails { io.Folder.rename_new never called }

  // FOLDER was opened before the survey, and may have been replaced in between.
  if Identity.of(file_details.metadata_of(top)) != surveyed.identities[tree.top] {
    fail top.error("", :changed)
  }

  paths = branches.map(branch => OldPath(surveyed.tree.path(branch.root)))
  var clearer = Clearer {
    top,
    tree: surveyed.tree,
    branches,
    rules,
    members: Members.of(surveyed.tree, branches),
    batch: batches.create(top, paths),
  }

  tracer = Tracer(surveyed.tree, top, surveyed.real_path, surveyed.identities)
  for slot in 0..branches.size {
    if not clearer.left.has(slot) {
      clearer.clear(slot) catch cause { clearer.leave(slot, cause) }
    }

    while clearer.untraced.pop() is some(left) { clearer.leave_needs_of(left, tracer) }
  }

  var unfinished: io.Error? = none
  clearer.batch.finish(top, clearer.moved.keys()) catch e { unfinished = e }
  Clearing {
    batch: clearer.batch.number,
    count: branches.size - clearer.left.size,
    left: clearer.left.keys().sorted().map(slot => clearer.left[slot]),
    unfinished,
  }
}

// The listed branch that each folder is in, and the folders of each branch.
data Members { slots: List<Slot?>, folders: List<List<Id>> }

fn Members.of(tree: Tree, branches: [Branch]) -> Members {
  var slots = List<Slot?>.filled(tree.folders.size, none)
  var folders = List.filled(branches.size, List<Id>())
  for slot, branch in branches { slots[branch.root] = slot }
  for id, folder in tree.folders {
    slot = slots[id] else slots[folder.parent] else continue
    slots[id] = slot
    folders[slot].push(id)
  }

  Members { slots, folders }
}

// `moved` has each branch whose move was tried, since even one that fails may have been made.
// `untraced` has the left branches whose links are yet to be followed.
type Clearer {
  top: read io.Folder,
  tree: read Tree,
  branches: [Branch],
  rules: read Rules,
  members: Members,
  batch: Batch,
  moved: Set<Slot> = Set(),
  left: Map<Slot, Left> = Map(),
  untraced: List<Slot> = [],
}

// The look after the move is the one that counts, since nobody else can reach the branch by its
// path then. The one before keeps a file that's already there from going away even for a moment.
fn Clearer.clear(edit self, slot: Slot) {
  claim before batches.Batch.take_in(_, _, _) { recheck.check returned _ }
  claim if succeeds {
    batches.Batch.take_in returned _ and Clearer.look never failed
  }

  claim after batches.Batch.take_in(_, _, _) returned _ { Clearer.look called }

  is_cache = @tree.folders[@branches[slot].root].facts.is_cache
  @look(is_cache, () => @top.subfolder(@batch.old_path(slot)))
  _ = @moved.add(slot)
  @batch.take_in(@top, slot) catch e { fail Cause.unmovable(e.reason) }
  @look(is_cache, () => @batch.open_branch(slot))
}

fn Clearer.look(self, is_cache: Bool, open: fn() -> io.Folder fails io.Error) {
  claim if succeeds { recheck.check returned _ }

  recheck.check(open(), is_cache, @rules) catch e {
    fail Cause.obstacle(match e {
      Obstacle(obstacle) => obstacle
      io.Error(cause) => :unreadable("", cause.reason)
    })
  }
}

fn Clearer.leave(edit self, slot: Slot, cause: Cause) {
  var stuck: FsError? = none
  if @moved.has(slot) {
    (if @batch.holds(slot) { @batch.put_straight_back(@top, slot) }) catch e { stuck = e.reason }
  }

  @left[slot] = Left { path: @batch.old_path(slot), cause, stuck }
  @untraced.push(slot)
}

// The survey's links stand in for those that can't be read or followed now. A needed branch is put
// back as soon as a link enters it, so the link can go on through the links that are in there.
fn Clearer.leave_needs_of(edit self, slot: Slot, tracer: Tracer) {
  for holder in copy @members.folders[slot] {
    for need in @tree.folders[holder].needs { @leave_needed(need.folder, holder, need.link) }
  }

  root = @branches[slot].root
  present = recheck.links_in(@top.subfolder(@batch.old_path(slot)), root) catch _ { return }
  for link in present {
    tracer.follow(link, needed => @leave_needed(needed, root, link.name)) catch _ {}
  }
}

fn Clearer.leave_needed(edit self, needed: Id, holder: Id, link: Str) {
  slot = @members.slots[needed] else return
  if not @left.has(slot) { @leave(slot, :needed(@tree.path_in(holder, link))) }
}
