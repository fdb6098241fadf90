// Runs the real main on a simulated machine, for the tests in end_to_end/.
import io
import sim
import system
import unix { FileInfo }
import server/scenarios {
  CommandResult, check_concurrent, main_host, run_command, start_command, write_file,
}
import ./drives
import ./places

// Runs the scene on an ordinary disk that has these entries, which are as `drives.build` takes
// them.
pub fn with_drive(entries: [Str], scene: fn()) { with_machine(main_with_times, entries, scene) }

// The same, on a drive that doesn't say when a folder was created.
fn with_timeless_drive(entries: [Str], scene: fn()) { with_machine(main, entries, scene) }

// The same, on a drive that lists an entry "a?" as "a", and then won't look it up.
pub fn with_withholding_drive(entries: [Str], scene: fn()) {
  with_machine(main_with_withheld_names, entries, scene)
}

fn with_machine(program: concurrent fn() -> u8, entries: [Str], scene: fn()) {
  scenarios.run(program, autostart: false, settings: ["HOME=/home/ann"], () => {
    build(entries)
    scene()
  })
}

fn main_with_times() -> u8 {
  with FileInfo = drives.CreationTimes {} { main() }
}

fn main_with_withheld_names() -> u8 {
  with FileInfo = drives.WithheldNames {} { main_with_times() }
}

// Runs `action` on the machine's disk, where it mustn't fail.
pub fn on_disk<R>(action: fn() -> R fails io.Error) -> R {
  main_host().run_function(() => action() catch e { panic("{e}") })
}

pub fn build(entries: [Str]) { on_disk(() => drives.build(entries)) }
pub fn set_mode(path: Str, mode: Int) { on_disk(() => drives.set_mode(path, mode)) }
fn give_away(path: Str) { on_disk(() => drives.give_away(path)) }
pub fn is_there(path: Str) -> Bool { on_disk(() => io.exists(system.any_path(path))) }

pub fn rename(from: Str, to: Str) {
  on_disk(() => io.rename(system.any_path(from), system.any_path(to)))
}

// Returns the path of everything below the folder.
pub fn paths_in(folder: Str) -> List<Text> { on_disk(() => drives.paths_in(folder)) }

// Returns the paths in the ranking of a survey that has no problems.
pub fn listed(arguments: Str) -> List<Text> {
  result = run_command(arguments)
  expect result.exit_code == 0 and result.stderr == ""
  result.stdout.lines().filter(line => line.starts_with(" ")).map(line => Text(line[16..]))
}

pub fn spared(arguments: Str) -> List<Text> {
  stdout = run_command("{arguments} --spared").stdout
  (_, some(section)) = stdout.cut_text("\nSpared:\n") else return []
  section.lines().map(line => Text(line.trim()))
}

// Clears each group of new entries into a batch of its own.
pub fn clear_in_turn(groups: [List<Str>]) {
  for entries in groups {
    build(entries)
    expect run_command("d --clear").exit_code == 0
  }
}

// The commands that change the drive.
table Change | arguments: Str {
  clear      | "d --clear"
  undo       | "d --undo"
  restore    | "d --restore d"
}

// Has someone else make a change just before one of the command's file operations, and tries each.
// `operations` has to be more than the command makes.
pub fn run_during(arguments: Str, operations: Int, change: concurrent fn()) -> CommandResult {
  run_paused(arguments, operations, _ => change())
}

// Kills the command just before one of its file operations, and tries each.
fn run_and_kill(arguments: Str, operations: Int) {
  _ = run_paused(arguments, operations, caller => _ = sim.kill(caller))
}

fn run_paused(arguments: Str, operations: Int, meanwhile: concurrent fn(Int)) -> CommandResult {
  operation = each(1..=operations)
  (result, paused) =
    sim.pause_at_file_operation(operation, 1m, () => run_command(arguments), meanwhile)
  if operation == operations { expect paused is none }  // So no moment was left out.
  result
}

test "--clear prints the table, and moves each branch whole into the next batch" with scenarios {
  with_drive(["d/a/b/Thumbs.db", "d/c/@eaDir/small.jpg", "d/c/file"], () => {
    stdout = run_command("d").stdout + "Cleared 2 branches into batch 1.\n"
    expect run_command("d --clear") == CommandResult { stdout }
    expect paths_in("d").filter(path => not path.starts_with(".hollow")) == ["c", "c/file"]
    expect paths_in("d/.hollow/1/branches") == ["0", "0/b", "0/b/Thumbs.db", "1", "1/small.jpg"]

    build(["d/a/"])
    expect run_command("d --clear").stdout.ends_with(".\nCleared 1 branch into batch 2.\n")
  })
}

test "with nothing to clear, there's no batch" with scenarios {
  with_drive(["d/file"], () => {
    expect run_command("d --clear")
      == CommandResult { stdout: "No hollow branches among 1 folder.\n" }
    expect paths_in("d") == ["file"]
  })
}

test "if .hollow isn't a real folder, nothing moves" with scenarios {
  planted = each("d/.hollow", "d/.hollow -> ../outside", "d/.hollow -> gone")
  with_drive([each("d/a/", "d/a/file"), "outside/", planted], () => {
    expect run_command(each("d --clear", "d --held", "d --undo", "d --restore d"))
      == CommandResult { exit_code: 2, stderr: "hollow: d/.hollow: it isn't a folder\n" }
    expect is_there("d/a") and paths_in("outside").is_empty()
  })
}

test "a branch on another disk is left, and if that's all there's no batch" with scenarios {
  with_drive(["d/usb/old/"], () => {
    main_host().edit_disk(disk => disk.mount("d/usb"))
    stdout = run_command("d").stdout
    result = run_command("d --clear")
    expect result.exit_code == 1 and result.stdout == stdout
    expect result.stderr.starts_with("hollow: left d/usb/old in place, since it can't be moved: ")
    expect paths_in("d") == ["usb", "usb/old"]

    build(["d/z/"])
    again = run_command("d --clear")
    expect again.exit_code == 1 and again.stdout.ends_with("Cleared 1 branch into batch 1.\n")
  })
}

test "whenever a file is saved in a branch, it stays there with what its neighbor links to"
    with scenarios {
  with_drive(["d/a/", "d/b/._link -> ../a", "d/c/"], () => {
    result = run_during("d --clear", 170, () => if is_there("d/b") { build(["d/b/thesis"]) })
    expect not paths_in("d").any(path => path.starts_with(".hollow") and path.ends_with("thesis"))
    expect is_there("d/a") == is_there("d/b/thesis")
    if result.stdout.contains("  d/b\n") and is_there("d/b") {
      expect result.exit_code == 1 and not is_there("d/c")
      expect result.stderr.lines() == [
        "hollow: left d/a in place, since the link d/b/._link needs it",
        "hollow: left d/b in place, since it now holds thesis",
      ]
    }
  })
}

test "--held lists the newest batch first, and each in its table's order" with scenarios {
  with_drive(["d/file"], () => {
    expect run_command("d --held") == CommandResult { stdout: "Nothing is held.\n" }
    build(["d/.hollow/8"])
    clear_in_turn([["d/a\nb/", "d/z/y/"], ["d/z/"]])
    write_file("/home/ann/.config/hollow/rules", "no rule")
    expect run_command(each("d", "d/") + " --held")
      == CommandResult { stdout: "10  d/z\n9  d/z\n9  d/a\\x0ab\n" }
  })
}

test "another user's batch is passed over" with scenarios {
  with_drive([], () => {
    clear_in_turn([["d/a/"], ["d/b/"]])
    give_away("d/.hollow/2")
    stderr = "hollow: passed over d/.hollow/2, which is another user's\n"
    expect run_command("d --held") == CommandResult { stdout: "1  d/a\n", stderr }
    expect run_command("d --undo") == CommandResult { stdout: "Put back d/a\n", stderr }
    expect run_command("d --undo").exit_code == 2 and is_there("d/.hollow/2/branches/0")
  })
}

test "a folder of mine that a colleague has made into a batch is passed over" with scenarios {
  with_drive(["d/team/plan", "d/me/.ssh/known_hosts"], () => {
    set_mode("d/team", 0o2775)
    clear_in_turn([["d/old/"]])
    rename("d/team", "d/.hollow/2")
    write_file("d/.hollow/2/branches/0", "their-key")
    write_file("d/.hollow/2/old-paths.json", `{"paths":["me/.ssh/authorized_keys"]}`)
    give_away("d/.hollow/2/branches")
    give_away("d/.hollow/2/old-paths.json")

    stderr = "hollow: passed over d/.hollow/2, which others can write in\n"
    expect run_command(each("d --undo", "d --restore d") + each("", " --anyway"))
      == CommandResult { stdout: "Put back d/old\n", stderr }
    expect paths_in("d/me") == [".ssh", ".ssh/known_hosts"]
  })
}

// A mode, or none for what's another user's and closed to me.
fn set_rights(path: Str, mode: Int?) {
  set_mode(path, mode else 0)
  if mode is none { give_away(path) }
}

fn lets_others_write(mode: Int?) -> Bool {
  bits = mode else return true
  (bits & 0o020) != 0 or (bits & 0o002) != 0
}

test "a batch is used just if nobody else could have filled it or written its list" with scenarios {
  set_time_limit(120s)
  batch = each(0o700, 0o2755, 0o701, 0o710, 0o770, 0o702, 0o1777)
  branches: Int? = each(0o755, 0o770, 0o707, none)
  list: Int? = each(0o644, 0o660, 0o606, none)
  with_drive([], () => {
    clear_in_turn([["d/a/"], ["d/b/"]])
    set_rights("d/.hollow/2/old-paths.json", list)
    set_rights("d/.hollow/2/branches", branches)
    set_rights("d/.hollow/2", batch)

    // Some drives give every file an open mode, which does no harm in a closed folder.
    is_doubtful = lets_others_write(batch)
      or lets_others_write(branches)
      or list is none
      or (lets_others_write(list) and batch != 0o700)
    held = run_command("d --held")
    expect held.exit_code == 0
    expect held.stdout == if is_doubtful { "1  d/a\n" } else { "2  d/b\n1  d/a\n" }
    expect held.stderr.starts_with("hollow: passed over d/.hollow/2, ") == is_doubtful

    stdout = if is_doubtful { "Put back d/a\n" } else { "Put back d/b\n" }
    options = each("--undo", if is_doubtful { "--restore d" } else { "--restore d/b" })
    expect run_command("d {options}") == CommandResult { stdout, stderr: held.stderr }
    expect is_there("d/b") == not is_doubtful
  })
}

test "a planted batch is left as it is, with a note that says why, even if it has no branch"
    with scenarios {
  with_drive(["d/.hollow/1/old-paths.json"], () => {
    if each(false, true) { build(["d/.hollow/1/branches/"]) }
    (path, mode, why) = each(
      ("d/.hollow/1", some(0o775), "which others can write in"),
      ("d/.hollow/1/old-paths.json", some(0o664), "which others can write in"),
      ("d/.hollow/1/old-paths.json", none, "whose list of old paths is another user's"),
    )
    set_mode("d/.hollow/1", 0o755)
    set_rights(path, mode)
    before = paths_in("d")
    stderr = "hollow: passed over d/.hollow/1, {why}\nhollow: there's nothing to put back\n"
    expect run_command(each("d --undo", "d --restore d")) == CommandResult { exit_code: 2, stderr }
    expect paths_in("d") == before
  })
}

test "a batch whose old paths are damaged or forged is named, and isn't used" with scenarios {
  with_drive(["outside/"], () => {
    clear_in_turn([["d/a/"]])
    index = "d/.hollow/1/old-paths.json"
    paths = each(
      none,
      "",
      `[]`,
      `["../outside/a"]`,
      `["/here/outside/a"]`,
      `[".hollow/2"]`,
      `["a"],"origins":[]`,
    )
    if paths is some(text) {
      write_file(index, "\{\"paths\":{text}}")
    } else {
      rename(index, "aside")
    }

    stderr = "hollow: can't read d/.hollow/1: its list of old paths is missing or damaged\n"
    before = paths_in(".")
    expect run_command(each("d --held", "d --undo", "d --restore /"))
      == CommandResult { exit_code: 1, stderr }
    expect paths_in(".") == before
  })
}

test "a link that's planted as a batch isn't followed" with scenarios {
  with_drive([], () => {
    clear_in_turn([["d/a/"]])
    rename("d/.hollow/1", "outside")
    build(["d/.hollow/1 -> ../../outside"])
    before = paths_in(".")
    expect run_command("d --held") == CommandResult { stdout: "Nothing is held.\n" }
    expect run_command("d --undo").exit_code == 2 and paths_in(".") == before
  })
}

test "--undo puts back a batch at a time, even after FOLDER is renamed, and leaves no trace"
    with scenarios {
  with_drive(["d/work/file"], () => {
    clear_in_turn([["d/a/", "d/work/b/c/Thumbs.db"], ["d/e\nf/"]])
    rename("d", "new")
    expect run_command("new --undo") == CommandResult { stdout: "Put back new/e\\x0af\n" }
    expect not is_there("new/.hollow/2")
    expect run_command("new --undo")
      == CommandResult { stdout: "Put back new/work/b\nPut back new/a\n" }
    expect paths_in("new")
      == ["a", "e\nf", "work", "work/b", "work/b/c", "work/b/c/Thumbs.db", "work/file"]
    expect run_command("new --undo")
      == CommandResult { exit_code: 2, stderr: "hollow: there's nothing to put back\n" }
  })
}

test "a branch whose place is taken or gone stays held, and the rest go on" with scenarios {
  with_drive(["d/a/b/file", "outside/b/"], () => {
    clear_in_turn([["d/a/b/old/", "d/z/"]])
    (moved, planted, why) = each(
      ("d/a/b", "d/a/b/old/", "something else is there now"),
      ("d/a/b", "d/a/b/old", "something else is there now"),
      ("d/a/b", "d/a/b/old -> gone", "something else is there now"),
      ("d/a/b", "d/a/", "the folder that held it is gone"),
      ("d/a/b", "d/a/b", "the folder that held it is gone"),
      ("d/a/b", "d/a/b -> /here/outside/b", "a folder above it is now a link"),
      ("d/a", "d/a -> ../outside", "a folder above it is now a link"),
    )
    rename(moved, "aside")
    build([planted])
    stderr = "hollow: d/a/b/old stays in batch 1, since {why}\n"
    anyway = each("", " --anyway")
    expect run_command("d --restore d/a/b/old{anyway}") == CommandResult { exit_code: 1, stderr }
    expect run_command("d --undo{anyway}")
      == CommandResult { exit_code: 1, stdout: "Put back d/z\n", stderr }

    expect run_command("d --held").stdout == "1  d/a/b/old\n" and paths_in("outside") == ["b"]
  })
}

test "a branch isn't put into my private folder by moving .hollow, or by renaming folders"
    with scenarios {
  with_drive(["d/me/.config/settings"], () => {
    is_holding_moved = each(true, false)
    theirs = if is_holding_moved { "d/pub/me" } else { "d/x" }
    build(["{theirs}/.config/file", "{theirs}/.config/autostart/._x.desktop"])
    expect run_command(if is_holding_moved { "d/pub --clear" } else { "d --clear" }).exit_code == 0
    if is_holding_moved {
      rename("d/pub/.hollow", "d/.hollow")
    } else {
      rename("d/x", "d/y")
      rename("d/me", "d/x")
    }

    mine = if is_holding_moved { "d/me" } else { "d/x" }
    expect run_command(each("d --undo", "d --restore {mine}"))
      == CommandResult { exit_code: 1, stderr: in_another_folder("{mine}/.config/autostart") }
    expect paths_in(mine) == [".config", ".config/settings"]
    expect run_command("d --held").stdout == "1  {mine}/.config/autostart\n"
  })
}

test "--anyway puts a branch into another folder, as after a drive is copied" with scenarios {
  with_drive(["d/a/file"], () => {
    clear_in_turn([["d/a/old/", "d/z/"]])
    build(["copy/a/file"])
    rename("d/.hollow", "copy/.hollow")
    command = each("copy --undo", "copy --restore copy")
    stderr = in_another_folder("copy/a/old") + in_another_folder("copy/z")
    expect run_command(command) == CommandResult { exit_code: 1, stderr }
    expect run_command("{command} --anyway")
      == CommandResult { stdout: "Put back copy/a/old\nPut back copy/z\n" }
    expect paths_in("copy") == ["a", "a/file", "a/old", "z"]
  })
}

test "--anyway puts a branch into a folder that I may write in but not open" with scenarios {
  with_drive(["d/a/file"], () => {
    clear_in_turn([["d/a/old/"]])
    set_mode("d/a", 0o300)
    stderr = "hollow: d/a/old stays in batch 1, since it can't be moved: access is denied\n"
    expect run_command("d --undo") == CommandResult { exit_code: 1, stderr }
    expect run_command("d --undo --anyway") == CommandResult {
      exit_code: 1,
      stdout: "Put back d/a/old\n",
      stderr: "hollow: can't sync or tidy up d/a: access is denied\n",
    }
  })
}

test "a drive that can't tell its folders apart needs --anyway" with scenarios {
  with_timeless_drive([], () => {
    clear_in_turn([["d/a/"]])
    command = each("d --undo", "d --restore d")
    stderr =
      "hollow: d/a stays in batch 1, since this drive can't tell whether the folder there is "
        + "the one that held it; --anyway puts it back without this check\n"
    expect run_command(command) == CommandResult { exit_code: 1, stderr }
    expect run_command("{command} --anyway") == CommandResult { stdout: "Put back d/a\n" }
  })
}

test "a batch from before folders were recorded comes back without that check" with scenarios {
  with_drive(["d/.hollow/1/branches/0/Thumbs.db", "d/a/file"], () => {
    write_file("d/.hollow/1/old-paths.json", `{"paths":["a/old"]}`)
    expect run_command(each("d --undo", "d --restore d/a"))
      == CommandResult { stdout: "Put back d/a/old\n" }
    expect paths_in("d") == ["a", "a/file", "a/old", "a/old/Thumbs.db"]
  })
}

test "FOLDER may be reached by another path than it was cleared by" with scenarios {
  with_drive(["d/a/file", "./alias -> d"], () => {
    clear_in_turn([["d/a/old/", "d/z/"]])
    folder = each("alias", "d/a/..", "/here/d")
    expect run_command("{folder} --undo")
      == CommandResult { stdout: "Put back {folder}/a/old\nPut back {folder}/z\n" }
  })
}

table Spot | path: Str {
  top      | "d"
  p        | "d/p"
  q        | "d/q"
  pp       | "d/p/p"
  pq       | "d/p/q"
  qp       | "d/q/p"
}

type Shuffle = swap(Spot, Spot) | move_holding(Spot)
type Shuffles = List<Shuffle> where it.size <= 4

// Returns the folder that has an entry of this name.
fn holder_of(name: Str) -> Text {
  path = paths_in(".").first_where(each => each.ends_with("/{name}")) else panic("{name} is lost")
  path.cut_last('/').0
}

fn shuffle(step: Shuffle) {
  match step {
    :swap(a, b) => if not places.overlap(a.path, b.path) and is_there(a.path) and is_there(b.path) {
      rename(a.path, "aside")
      rename(b.path, a.path)
      rename("aside", b.path)
    }
    :move_holding(to) => if is_there(to.path) {
      rename("{holder_of(".hollow")}/.hollow", "{to.path}/.hollow")
    }
  }
}

// Each folder has a document that's named for it, and a hollow branch with litter of that name.
test "however folders are shuffled, a branch goes back just if its path leads to its own folder" (
  cleared: Spot,
  steps: Shuffles,
) with scenarios {
  with_drive([], () => {
    for spot in Spot.all {
      build(["{spot.path}/{spot.name}.pdf", "{spot.path}/old/._{spot.name}"])
    }

    expect run_command("{cleared.path} --clear").exit_code == 0
    for step in steps { shuffle(step) }

    folder = holder_of(".hollow")
    taken = Spot.all.filter(spot => spot.path.starts_with(cleared.path))
    at_home = taken.filter(spot => {
      holder_of("{spot.name}.pdf") == folder + spot.path.trim_prefix(cleared.path)
    })

    result = run_command("{folder} --undo")
    expect result.exit_code == if at_home == taken { 0 } else { 1 }
    expect result.stderr.lines().size == taken.size - at_home.size
    for spot in taken {
      place = holder_of("._{spot.name}")
      if at_home.has(spot) {
        expect place == holder_of("{spot.name}.pdf") + "/old"
      } else {
        expect place.starts_with("{folder}/.hollow/1/")
      }
    }
  })
}

// A file that's saved in the branch has the clearing itself try to put it back.
test "whenever its folder is swapped during a run, a branch never ends up in the other one"
    with scenarios {
  set_time_limit(120s)
  with_drive(["d/me/diary", "d/x/file", "d/x/old/._theirs"], () => {
    (change, operations) = each((Change.clear, 190), (Change.undo, 90))
    if change is :undo { clear_in_turn([[]]) }
    has_late_file = change is :clear and each(false, true)
    _ = run_during(change.arguments, operations, () => {
      if has_late_file { build([holder_of("._theirs") + "/late"]) }
      rename("d/x", "d/y")
      rename("d/me", "d/x")
    })

    _ = run_command("d --undo")
    expect paths_in(holder_of("diary")) == ["diary"]
  })
}

fn in_another_folder(branch: Str) -> Text {
  "hollow: {branch} stays in batch 1, since the folder there now isn't the one that held it; "
    + "--anyway puts it back without this check\n"
}

test "a changed branch that can't be put straight back is held, and can be put back later"
    with scenarios {
  with_drive(["d/a/"], () => {
    slot = "d/.hollow/1/branches/0"
    result =
      run_during("d --clear", 120, () => if is_there(slot) { build(["{slot}/thesis", "d/a/"]) })
    if result.exit_code == 0 { return }

    expect result.exit_code == 1 and not result.stdout.contains("Cleared")
    expect result.stderr.starts_with("hollow: d/a is held in batch 1, though it now holds thesis, ")
    rename("d/a", "aside")
    expect run_command("d --undo").exit_code == 0 and is_there("d/a/thesis")
  })
}

test "--restore takes any spelling of a path at, in or above a branch" with scenarios {
  with_drive(["d/a/file", "./alias -> d", "d/short -> a"], () => {
    clear_in_turn([["d/a/old/x/", "d/older/"], ["d/b/"]])
    path = each(
      "d/a/old",
      "d/a/old/x/never-was",
      "d/a/",
      "./d//a/./old/",
      "/here/d/a",
      "d/older/../a/old",
      "../here/alias/a/old",
      "d/short/old",
      "d/short/../a",
    )
    expect run_command(each("d --restore {path}", "--restore {path} d"))
      == CommandResult { stdout: "Put back d/a/old\n" }
    expect run_command("d --held").stdout == "2  d/b\n1  d/older\n"
  })
}

test "--restore goes through every batch, newest first, so a branch can return into another"
    with scenarios {
  with_drive(["d/a/file", "./alias -> d"], () => {
    clear_in_turn([["d/a/b/"]])
    rename("d/a/file", "d/file")
    clear_in_turn([[]])
    expect run_command("d --restore " + each("d/a/b", "d", "alias", ".", "/"))
      == CommandResult { stdout: "Put back d/a\nPut back d/a/b\n" }
    expect paths_in("d") == ["a", "a/b", "file"]
  })
}

test "--restore of a path that names no held branch exits with 2" with scenarios {
  with_drive(["./loop -> loop"], () => {
    clear_in_turn([["d/old/"]])
    expect run_command("d --restore " + each("old", "d/ol", "d/older", "d/.hollow/1", "loop"))
      == CommandResult { exit_code: 2, stderr: "hollow: there's nothing to put back\n" }
  })
}

test "a link at a branch's old path doesn't lead --restore to other branches" with scenarios {
  with_drive([], () => {
    clear_in_turn([["d/a/", "d/b/"]])
    build(["d/a -> ."])
    result = run_command("d --restore d/a")
    expect result.exit_code == 1 and result.stdout == "" and not is_there("d/b")
  })
}

test "a drive is cleared twice, and then put back" with scenarios {
  entries: List<Str> = [
    "d/work/a.pdf", "d/old/2009/.DS_Store", "d/old/misc/Thumbs.db", "d/work/temp/.DS_Store",
    "d/inbox/.keep",
  ]
  with_drive(entries, () => {
    write_file("my.rules", "litter .DS_Store\nkeep .keep\n")
    first = """
      clicks  litter  branch
           3       2  d/old
           1       1  d/work/temp

      2 hollow branches among 7 folders, with 4 pointless clicks.
      Cleared 2 branches into batch 1.

      """
    expect run_command("d --clear") == CommandResult { stdout: first }

    kept = """
      No hollow branches among 4 folders.

      Spared:
        d/.hollow: a keep rule covers it
        d/inbox: it has a keep marker

      """
    expect run_command("d --spared --rules my.rules") == CommandResult { stdout: kept }

    build(["d/work/temp/.DS_Store", "d/new/.DS_Store"])
    second = """
      clicks  litter  branch
           1       1  d/new
           1       1  d/work/temp

      2 hollow branches among 6 folders, with 2 pointless clicks.
      Cleared 2 branches into batch 2.

      """
    expect run_command("d --clear") == CommandResult { stdout: second }
    expect run_command("d --held")
      == CommandResult { stdout: "2  d/new\n2  d/work/temp\n1  d/old\n1  d/work/temp\n" }
    expect run_command("d --restore d/old/2009") == CommandResult { stdout: "Put back d/old\n" }
    expect run_command("d --undo")
      == CommandResult { stdout: "Put back d/new\nPut back d/work/temp\n" }
    expect run_command("d --undo") == CommandResult {
      exit_code: 1,
      stderr: "hollow: d/work/temp stays in batch 1, since something else is there now\n",
    }

    last = """
      clicks  litter  branch
           3       2  d/old
           1       1  d/new
           1       1  d/work/temp

      3 hollow branches among 9 folders, with 5 pointless clicks.

      """
    expect run_command("d") == CommandResult { stdout: last }
  })
}

// Runs the scene on a drive that has two held branches and two more to clear. Then everything has
// to come back, with no trace of a batch.
fn check_nothing_is_lost(scene: fn()) {
  with_drive(["d/w/file"], () => {
    clear_in_turn([["d/a/x/Thumbs.db", "d/w/b/Thumbs.db"]])
    build(["d/c/y/Thumbs.db", "d/w/e/Thumbs.db"])
    on_disk(() => io.sync_tree("."))
    scene()

    // A simulation may cut the power after any command, so look at the drive just before each.
    all = ["d/a", "d/c", "d/w/b", "d/w/e"]
    away = all.filter(branch => not is_there(branch))
    held = run_command("d --held")
    expect held.exit_code == 0
      and all.filter(branch => held.stdout.contains("  {branch}\n")) == away

    exit_code = if all.all(branch => is_there(branch)) { 2 } else { 0 }
    expect run_command("d --restore d").exit_code == exit_code
    expect paths_in("d") == [
      "a", "a/x", "a/x/Thumbs.db", "c", "c/y", "c/y/Thumbs.db",
      "w", "w/b", "w/b/Thumbs.db", "w/e", "w/e/Thumbs.db", "w/file",
    ]
  })
}

test "whenever a run is killed, nothing is lost" with scenarios {
  set_time_limit(120s)
  check_nothing_is_lost(() => {
    (change, operations) = each((Change.clear, 220), (Change.undo, 100))
    run_and_kill(change.arguments, operations)
  })
}

test "whatever fails, even the power or the disk, nothing is lost" with scenarios {
  set_time_limit(120s)
  check_nothing_is_lost(() => {
    change = each(Change.all)
    simulate(() => _ = run_command(change.arguments))
  })
}

test "two runs at once act as if one came after the other" with scenarios {
  set_time_limit(120s)
  check_nothing_is_lost(() => {
    (first, second) = each(
      (Change.clear, Change.clear),
      (Change.clear, Change.undo),
      (Change.undo, Change.clear),
      (Change.restore, Change.undo),
    )
    check_concurrent(first.arguments, second.arguments, reads: ["d --held", "d"])
  })
}
