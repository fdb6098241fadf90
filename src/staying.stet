// Decides which folders have to stay, and why. Every other folder is hollow.
part proofs/staying

import ./causes
import ./rules { Rules }
import ./series { Fill }
import ./tree { Facts, Id, Tree, top }

pub type Reason =
  | surveyed  // It's the top, and what depends on that can't be seen from inside it.
  | filled    // It has content or an unreadable part, at any depth.
  | keep_rule
  | keep_marker
  | in_series
  | mount_point
  | inside_spared
  | linked(holder: Id, link: Text)
  | above_staying
  | small  // It's in a branch that's left out for offering too few clicks.

// Returns each folder's reason to stay, or none if it's hollow.
pub fn reasons(tree: Tree, rules: Rules) -> List<Reason?> {
  claim result.size == tree.folders.size and result[top] is not none
  claim every id, folder in tree.folders {
    if folder.facts.forbid_listing() { result[id] is not none }
  }

  claim every id in 0..result.size {
    if causes.is_on_purpose(tree, id, rules) { result[id] is not none }
  }

  claim every id in 0..result.size {
    if result[id] is not none { is_supported(tree, result, id) }
  }

  claim every kept: List<Bool> {
    if causes.is_enough(tree, kept, rules) { covers(kept, result) }
  }

  own = own_reasons(tree, rules)
  prove every kept: List<Bool> {
    if causes.is_enough(tree, kept, rules) { covers(kept, own) }
  } by {
    enough_covers_own(tree, kept, own, rules)
  }

  spread(tree, own, is_small: List.filled(own.size, false))
}

// Whether each folder that has a reason is kept.
pub spec fn covers(kept: [Bool], found: [Reason?]) -> Bool {
  kept.size == found.size and every id in 0..found.size { kept[id] or found[id] is none }
}

// Whether the folder's parent stays, and so does all that its links need.
pub spec fn is_supported(tree: Tree, found: [Reason?], id: Int) -> Bool {
  folder = tree.folders[id]
  found[folder.parent] is not none and every need in folder.needs { found[need.folder] is not none }
}

fn own_reasons(tree: Tree, rules: Rules) -> List<Reason?> {
  claim result.size == tree.folders.size and result[top] is not none
  claim every id in 1..result.size { (result[id] is not none) == has_own_cause(tree, id, rules) }

  has_content = at_any_depth(tree, tree.folders.map(folder => folder.facts.has_content))
  has_unreadable_part = at_any_depth(tree, tree.folders.map(folder => folder.facts.is_unreadable))
  prove every id in 0..tree.folders.size { has_content[id] == causes.has_content(tree, id) }

  fills = List.filled_by(tree.folders.size, id => {
    if has_content[id] {
      Fill.filled
    } else if has_unreadable_part[id] {
      Fill.unknown
    } else {
      Fill.empty
    }
  })

  is_awaited = series.find_awaited(tree, fills, rules)

  var found = List<Reason?>()
  for id, folder in tree.folders {
    invariant found.size == id
    invariant every other in 0..id {
      spares_subfolders(found[other]) == causes.is_on_purpose(tree, other, rules)
    }

    is_inside_spared = id != top and spares_subfolders(found[folder.parent])
    reason: Reason? = if is_inside_spared {
      :inside_spared
    } else {
      own_reason(folder.facts, fills[id], is_awaited[id])
    }

    prove causes.is_spared_whole(tree, id, rules)
      == (folder.facts.is_kept_by_rule
        or (folder.facts.has_marker and not has_content[id])
        or is_awaited[id])
    found.push(reason)
  }

  if found[top] is none { found[top] = :surveyed }
  found
}

spec fn has_own_cause(tree: Tree, id: Int, rules: Rules) -> Bool {
  folder = tree.folders.get(id) else return false
  folder.facts.forbid_listing()
    or causes.has_content(tree, id)
    or causes.has_unreadable_part(tree, id)
    or causes.is_on_purpose(tree, id, rules)
}

fn own_reason(facts: Facts, fill: Fill, is_awaited: Bool) -> Reason? {
  if facts.is_kept_by_rule { return :keep_rule }
  if facts.has_marker and fill is not :filled { return :keep_marker }
  if is_awaited { return :in_series }
  if fill is not :empty { return :filled }
  if facts.is_mount_point { return :mount_point }
  none
}

// A folder that's empty on purpose may have a skeleton of subfolders that's on purpose too.
fn spares_subfolders(reason: Reason?) -> Bool {
  reason is some(:keep_rule | :keep_marker | :in_series | :inside_spared)
}

// Returns, for each folder, whether it or any folder below it is set in `own`.
fn at_any_depth(tree: Tree, take own: List<Bool>) -> List<Bool> {
  require own.size == tree.folders.size
  claim result.size == tree.folders.size
  claim every root in 0..result.size {
    result[root] == any id in 0..result.size { (old own)[id] and tree.is_within(id, root) }
  }

  for id in reverse 0..own.size {
    prove every inner in 0..own.size {
      if tree.is_within(inner, id) { tree.is_within(inner, tree.folders[id].parent) }
    } by {
      within_parent(tree, inner, id)
    }

    if own[id] { own[tree.folders[id].parent] = true }
  }

  prove every root in 0..own.size {
    every id in 0..own.size {
      if own[id] and tree.is_within(id, root) { own[root] }
    }
  } by {
    reaches_up(tree, own, id, root)
  }

  own
}

// Gives a reason to every folder that a staying folder depends on, and to each of its subfolders
// that `is_small`. A link that's litter only counts once its own folder has to stay, so sparing one
// folder can spare a chain of others. A small branch's link may even spare part of a large branch,
// and what's left of that may be small in turn.
pub fn spread(tree: Tree, before: [Reason?], is_small: [Bool]) -> List<Reason?> {
  require before.size == tree.folders.size, is_small.size == tree.folders.size
  claim result.size == before.size
  claim every id in 0..before.size { before[id] is none or result[id] == before[id] }
  claim every id in 0..result.size {
    if result[id] is not none { is_supported(tree, result, id) }
  }

  claim every id, folder in tree.folders {
    if is_small[id] and result[folder.parent] is not none { result[id] is not none }
  }

  claim every kept: List<Bool> {
    if is_closed_over_small(tree, kept, is_small) and covers(kept, before) { covers(kept, result) }
  }

  small_subfolders = subfolders_where(tree, is_small)
  var found = copy before, pending = List<Id>()
  for id, reason in before {
    invariant every other in 0..id { before[other] is none or pending.has(other) }

    if reason is not none { pending.push(id) }
  }

  while pending.pop() is some(id) {
    invariant every other in 0..before.size {
      before[other] is none or found[other] == before[other]
    }

    invariant every other in 0..before.size {
      if found[other] is not none { pending.has(other) or is_supported(tree, found, other) }
    }

    invariant every other, folder in tree.folders {
      if is_small[other] and found[folder.parent] is not none {
        pending.has(folder.parent) or found[other] is not none
      }
    }

    invariant every other in pending { other < found.size and found[other] is not none }

    // A folder only gets a reason from one that already has to stay, so none is spared needlessly.
    invariant every kept: List<Bool> {
      if is_closed_over_small(tree, kept, is_small) and covers(kept, before) { covers(kept, found) }
    }

    support(tree, id, edit found, edit pending)
    keep_small(small_subfolders[id], edit found, edit pending)
  }

  // A small folder would stay anyway, so it doesn't matter if one of those links got to it first.
  for id in 0..found.size {
    if is_small[id] and before[id] is none and found[id] is not none { found[id] = :small }
  }

  found
}

pub spec fn is_closed_over_small(tree: Tree, kept: [Bool], is_small: [Bool]) -> Bool {
  causes.is_closed(tree, kept) and is_small.size == kept.size and every id, folder in tree.folders {
    if is_small[id] and kept[folder.parent] { kept[id] }
  }
}

// Returns, for each folder, its subfolders that are set in `is_chosen`.
fn subfolders_where(tree: Tree, is_chosen: [Bool]) -> List<List<Id>> {
  require is_chosen.size == tree.folders.size
  claim result.size == tree.folders.size
  claim every id, folder in tree.folders { not is_chosen[id] or result[folder.parent].has(id) }
  claim every parent, ids in result {
    every id in ids {
      id < result.size and is_chosen[id] and tree.folders[id].parent == parent
    }
  }

  var subfolders = List.filled(tree.folders.size, List<Id>())
  for id, folder in tree.folders {
    if is_chosen[id] { subfolders[folder.parent].push(id) }
  }

  subfolders
}

// Makes these small folders stay, and adds those that are new to `pending`.
fn keep_small(ids: [Id], edit found: List<Reason?>, edit pending: List<Id>) {
  proved require every id in ids { id < found.size }
  claim found.size == (old found).size
  claim every id in 0..found.size {
    if (old found)[id] is none and ids.has(id) {
      found[id] is some(:small) and pending.has(id)
    } else {
      found[id] == (old found)[id]
    }
  }

  claim every id in old pending { pending.has(id) }
  claim every id in pending { ids.has(id) or (old pending).has(id) }

  for id in ids {
    if found[id] is none {
      found[id] = :small
      pending.push(id)
    }
  }
}

// Makes the folders that this one depends on stay, and adds those that are new to `pending`.
fn support(tree: Tree, id: Id, edit found: List<Reason?>, edit pending: List<Id>) {
  require id < found.size, found.size == tree.folders.size
  claim found.size == (old found).size and is_supported(tree, found, id)
  claim every other in 0..found.size {
    if (old found)[other] is none {
      found[other] is none or pending.has(other)
    } else {
      found[other] == (old found)[other]
    }
  }

  claim every other in old pending { pending.has(other) }
  claim every other in pending {
    (other < found.size and found[other] is not none) or (old pending).has(other)
  }

  claim every other in 0..found.size {
    found[other] == (old found)[other]
      or other == tree.folders[id].parent
      or any need in tree.folders[id].needs { need.folder == other }
  }

  folder = tree.folders[id]
  if found[folder.parent] is none {
    found[folder.parent] = :above_staying
    pending.push(folder.parent)
  }

  for need in folder.needs {
    if found[need.folder] is none {
      found[need.folder] = :linked(holder: id, link: need.link)
      pending.push(need.folder)
    }
  }
}
