// Words what a survey found, and what was cleared, is held or was put back.
import io
import system { FsError }
import ./branches { Branch }
import ./clearing { Clearing, Left }
import ./holding
import ./restoring { Listing, Restoration, Skipped }
import ./staying { Reason }
import ./survey { Problem }
import ./tree { Tree }

// `top_name` is the surveyed folder as the user wrote it, so that each path works from where they
// are.
pub data Report { top_name: Text }

pub fn Report.ranking(self, tree: Tree, branches: [Branch], small_count: Int) -> Text {
  smaller = small_count.with_noun("smaller branch", "smaller branches")
  left_out = if small_count == 0 { "" } else { "Left out {smaller}.\n" }
  surveyed = tree.folders.size.with_noun("folder", "folders")
  if branches.is_empty() { return "No hollow branches among {surveyed}.\n{left_out}" }

  var text = row("clicks", "litter", "branch")
  for branch in branches {
    text += row("{branch.clicks}", "{branch.litter_count}", @shown(tree.path(branch.root)))
  }

  found = branches.size.with_noun("hollow branch", "hollow branches")
  clicks = branches.sum(branch => branch.clicks).with_noun("pointless click", "pointless clicks")
  text + "\n{found} among {surveyed}, with {clicks}.\n{left_out}"
}

fn row(clicks: Str, litter: Str, path: Str) -> Text {
  "{clicks.pad_start(6)}  {litter.pad_start(6)}  {path}\n"
}

pub fn Report.exact_paths(self, tree: Tree, branches: [Branch]) -> List<u8> {
  branches.flat_map(branch => system.raw_name_bytes(@below_top(tree.path(branch.root))) + [0])
}

// Lists the folders that something depends on, in the order of the walk.
pub fn Report.spared(self, tree: Tree, reasons: [Reason?]) -> Text {
  var lines = ""
  for id, reason in reasons {
    why = @explain(tree, reason else continue) else continue
    lines += "  {@shown(tree.path(id))}: {printable(why)}\n"
  }

  if lines.is_empty() { "\nNothing was spared.\n" } else { "\nSpared:\n{lines}" }
}

// Returns none for a reason that's obvious, or that follows from another folder's.
fn Report.explain(self, tree: Tree, reason: Reason) -> Text? {
  match reason {
    :keep_rule => "a keep rule covers it"
    :keep_marker => "it has a keep marker"
    :in_series => "it belongs to a series that's in use"
    :mount_point => "it's a mount point"
    :linked(holder, link) => "the link {@below_top(tree.path_in(holder, link))} needs it"
    :surveyed | :filled | :inside_spared | :above_staying | :small => none
  }
}

pub fn Report.warning(self, problem: Problem) -> Text {
  cause = io.Error { path: @below_top(problem.path), reason: problem.reason }
  "can't {problem.attempt.name} {cause.unquoted()}"
}

pub fn Report.cleared(self, done: Clearing) -> Text {
  "Cleared {done.count.with_noun("branch", "branches")} into batch {done.batch}.\n"
}

pub fn Report.clearing_warnings(self, done: Clearing) -> List<Text> {
  var warnings = done.left.map(left => {
    branch = @shown(left.path)
    stuck = left.stuck else return "left {branch} in place, since {@cause(left)}"
    "{branch} is held in batch {done.batch}, though {@cause(left)}, "
      + "since it can't be put back: {words_for(stuck)}"
  })

  if done.unfinished is some(cause) { warnings.push(unfinished(cause)) }
  warnings
}

fn Report.cause(self, left: Left) -> Text {
  match left.cause {
    :obstacle(:entry(path)) => "it now holds {printable(path)}"
    :obstacle(:unreadable("", reason)) => "it can't be read: {words_for(reason)}"
    :obstacle(:unreadable(path, reason)) => {
      "{printable(path)} in it can't be read: {words_for(reason)}"
    }
    :needed(link) => "the link {@shown(link)} needs it"
    :unmovable(reason) => "it can't be moved: {words_for(reason)}"
  }
}

pub fn Report.held(self, listing: Listing) -> Text {
  if listing.held.is_empty() and listing.is_complete() { return "Nothing is held.\n" }

  listing.held.map(each => "{each.batch}  {@shown(each.path)}\n").join("")
}

pub fn Report.skipped(self, each: Skipped) -> Text {
  batch = @shown(holding.path_of(each.batch))
  match each.why {
    :untrusted(:not_mine) => "passed over {batch}, which is another user's"
    :untrusted(:open_to_others) => "passed over {batch}, which others can write in"
    :untrusted(:list_not_mine) => "passed over {batch}, whose list of old paths is another user's"
    :damaged => "can't read {batch}: its list of old paths is missing or damaged"
    :unreadable(reason) => "can't read {batch}: {words_for(reason)}"
  }
}

pub fn Report.returned(self, done: Restoration) -> Text {
  done.returned.map(path => "Put back {@shown(path)}\n").join("")
}

pub fn Report.restoring_warnings(self, done: Restoration) -> List<Text> {
  stayed = done.stayed.map(((branch, hindrance)) => {
    waiver = "--anyway puts it back without this check"
    why = match hindrance {
      :wrong_folder(:cannot_tell) => {
        "this drive can't tell whether the folder there is the one that held it; {waiver}"
      }
      :wrong_folder(:another_folder) => {
        "the folder there now isn't the one that held it; {waiver}"
      }
      :unmovable(:exists) => "something else is there now"
      :unmovable(:missing | :not_folder) => "the folder that held it is gone"
      :unmovable(:link) => "a folder above it is now a link"
      :unmovable(reason) => "it can't be moved: {words_for(reason)}"
    }

    "{@shown(branch.path)} stays in batch {branch.batch}, since {why}"
  })

  done.skipped.map(each => @skipped(each)) + stayed + done.unfinished.map(unfinished)
}

fn unfinished(cause: io.Error) -> Text { "can't sync or tidy up {cause.unquoted()}" }

// io only words a reason together with a path.
fn words_for(reason: FsError) -> Text {
  io.Error { path: "x", reason }.unquoted().trim_prefix("x: ")
}

// Returns a path from the top as the user is to read it.
fn Report.shown(self, path: Str) -> Text { printable(@below_top(path)) }

fn Report.below_top(self, path: Str) -> Text {
  if path.is_empty() or @top_name.ends_with("/") { @top_name + path } else { "{@top_name}/{path}" }
}

// Anyone can name a folder on a shared drive, so a name mustn't be able to forge a line of the
// report or to steer the terminal.
fn printable(path: Str) -> Text {
  var text = ""
  for char in path.chars {
    if char.is_unsafe_to_print() or char == '\\' {
      for byte in system.raw_name_bytes("{char}") { text += "\\x{byte.hex(2)}" }
    } else {
      text.push_char(char)
    }
  }

  text
}

expect printable("Café 2019") == "Café 2019"
expect printable("a\nb\\") == `a\x0ab\x5c`
expect printable(system.decode_file_name([0xff])) == `\xff`
