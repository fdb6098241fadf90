// Takes a last look at a listed branch, since people go on working after a survey.
import file_details
import file_trees { WalkEntry }
import io
import system { FsError, OpenFile }
import ./entries { Entry, name_of, path_of }
import ./layouts { Finder }
import ./links { Link }
import ./listings { Visited }
import ./rules { Rules, holding_name }
import ./tree { Id }

// Why a branch can't be cleared. A survey would have kept the branch for an `entry`, such as a
// document, a marker or another disk. Each path is relative to the branch.
pub type Obstacle = entry(path: Text) | unreadable(path: Text, reason: FsError)

// One of the folders that the walk is in.
data Level { id: Id, is_cache: Bool }

// Fails with an Obstacle unless the branch holds only folders and litter. `is_cache` says whether
// it's a cache or is inside one.
pub fn check(branch: io.Folder, is_cache: Bool, rules: Rules) {
  device = file_details.metadata_of(branch).device
  var finder = Finder(rules.layouts), trail: List<Level> = [Level { id: 0, is_cache }], last_id = 0
  var visited = Visited()
  file_trees.walk_in(branch, entry => {
    if entry.event is :failed(reason) { fail Obstacle.unreadable(path_of(entry), reason) }
    if entry.event is :leaving(..) and open(entry) is some(folder) {
      check_all_seen(visited, trail[entry.depth].id, folder.handle, path_of(entry))
      visited.note_subfolder(trail[entry.depth - 1].id, entry.name)
    }

    :found(kind) = entry.event else return :enter

    name = name_of(entry)
    trail.truncate(entry.depth)
    holder = trail[entry.depth - 1]
    if finder.add(Entry { holder: holder.id, name, is_folder: kind is :folder }) {
      fail Obstacle.entry(path_of(entry))
    }

    if kind is :folder {
      if rules.keeps_folder(name) or file_trees.metadata_of(entry)?.device != device {
        fail Obstacle.entry(path_of(entry))
      }

      last_id += 1
      trail.push(Level { id: last_id, is_cache: holder.is_cache or rules.is_cache(name) })
    } else if entries.role_of(name, kind, holder.is_cache, rules) is not :litter {
      fail Obstacle.entry(path_of(entry))
    } else if kind is :file and open(entry) is none {
      visited.note_missing_file(holder.id, entry.name)
    }

    :enter
  })

  check_all_seen(visited, 0, branch.handle, "")
}

fn open(entry: WalkEntry) -> io.File? {
  file_trees.open_entry(entry) catch e { fail Obstacle.unreadable(path_of(entry), e.reason) }
}

// Fails with an Obstacle if the folder lists anything that the walk didn't get through.
fn check_all_seen(visited: Visited, id: Id, folder: OpenFile, path: Str) {
  missed = visited.find_missed(id, folder) catch reason { fail Obstacle.unreadable(path, reason) }
  entry = missed.withheld.first() else missed.unseen.first() else return
  name = system.decode_file_name(entry.name)
  reason: FsError = if missed.withheld.is_empty() { :changed } else { :missing }
  fail Obstacle.unreadable(if path.is_empty() { name } else { "{path}/{name}" }, reason)
}

// Returns the links that can be found in the branch at `root` now, each as if it were in `root`
// itself.
pub fn links_in(branch: io.Folder, root: Id) -> List<Link> {
  var found = List<Link>()
  file_trees.walk_in(branch, entry => {
    if entry.event is :found(:link) {
      target = system.decode_file_name(file_trees.link_target_of(entry) catch _ { return :enter })
      name = path_of(entry)
      start = if target.starts_with("/") { "" } else { name[..name.size - name_of(entry).size] }
      found.push(Link { holder: root, name, target: start + target })
    }

    if entry.name == holding_name.bytes { :skip } else { :enter }
  })

  found
}
