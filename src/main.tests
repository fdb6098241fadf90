// Runs the real main on a simulated machine, for the tests in end_to_end/.
import io
import sim
import system
import unix { FileInfo }
import server/scenarios {
  CommandResult, check_concurrent, main_host, run_command, start_command, write_file,
}
import ./drives
import ./places

// Runs the scene on an ordinary disk that has these entries, which are as `drives.build` takes
// them.
pub fn with_drive(entries: [Str], scene: fn()) { with_machine(main_with_times, entries, scene) }

// The same, on a drive that doesn't say when a folder was created.
fn with_timeless_drive(entries: [Str], scene: fn()) { with_machine(main, entries, scene) }

// The same, on a drive that lists an entry "a?" as "a", and then won't look it up.
pub fn with_withholding_drive(entries: [Str], scene: fn()) {
  with_machine(main_with_withheld_names, entries, scene)
}

fn with_machine(program: concurrent fn() -> u8, entries: [Str], scene: fn()) {
  scenarios.run(program, autostart: false, settings: ["HOME=/home/ann"], () => {
    build(entries)
    scene()
  })
}

fn main_with_times() -> u8 {
  with FileInfo = drives.CreationTimes {} { main() }
}

fn main_with_withheld_names() -> u8 {
  with FileInfo = drives.WithheldNames {} { main_with_times() }
}

// Runs `action` on the machine's disk, where it mustn't fail.
pub fn on_disk<R>(action: fn() -> R fails io.Error) -> R {
  main_host().run_function(() => action() catch e { panic("{e}") })
}

pub fn build(entries: [Str]) { on_disk(() => drives.build(entries)) }
pub fn set_mode(path: Str, mode: Int) { on_disk(() => drives.set_mode(path, mode)) }
fn give_away(path: Str) { on_disk(() => drives.give_away(path)) }
pub fn is_there(path: Str) -> Bool { on_disk(() => io.exists(system.any_path(path))) }

pub fn rename(from: Str, to: Str) {
  on_disk(() => io.rename(system.any_path(from), system.any_path(to)))
}

// Returns the path of everything below the folder.
pub fn paths_in(folder: Str) -> List<Text> { on_disk(() => drives.paths_in(folder)) }

// Returns the paths in the ranking of a survey that has no problems.
pub fn listed(arguments: Str) -> List<Text> {
  result = run_command(arguments)
  expect result.exit_code == 0 and result.stderr == ""
  result.stdout.lines().filter(line => line.starts_with(" ")).map(line => Text(line[16..]))
}

pub fn spared(arguments: Str) -> List<Text> {
  stdout = run_command("{arguments} --spared").stdout
  (_, some(section)) = stdout.cut_text("\nSpared:\n") else return []
  section.lines().map(line => Text(line.trim()))
}

// Clears each group of new entries into a batch of its own.
pub fn clear_in_turn(groups: [List<Str>]) {
  for entries in groups {
    build(entries)
    expect run_command("d --clear").exit_code == 0
  }
}

// The commands that change the drive.
pub table Change | arguments: Str {
  clear          | "d --clear"
  undo           | "d --undo"
  restore        | "d --restore d"
}

// Has someone else make a change just before one of the command's file operations, and tries each.
// `operations` has to be more than the command makes.
pub fn run_during(arguments: Str, operations: Int, change: concurrent fn()) -> CommandResult {
  run_paused(arguments, operations, _ => change())
}

// Kills the command just before one of its file operations, and tries each.
pub fn run_and_kill(arguments: Str, operations: Int) {
  _ = run_paused(arguments, operations, caller => _ = sim.kill(caller))
}

fn run_paused(arguments: Str, operations: Int, meanwhile: concurrent fn(Int)) -> CommandResult {
  operation = each(1..=operations)
  (result, paused) =
    sim.pause_at_file_operation(operation, 1m, () => run_command(arguments), meanwhile)
  if operation == operations { expect paused is none }  // So no moment was left out.
  result
}

test "another user's batch is passed over" with scenarios {
  with_drive([], () => {
    clear_in_turn([["d/a/"], ["d/b/"]])
    give_away("d/.hollow/2")
    stderr = "hollow: passed over d/.hollow/2, which is another user's\n"
    expect run_command("d --held") == CommandResult { stdout: "1  d/a\n", stderr }
    expect run_command("d --undo") == CommandResult { stdout: "Put back d/a\n", stderr }
    expect run_command("d --undo").exit_code == 2 and is_there("d/.hollow/2/branches/0")
  })
}

test "a folder of mine that a colleague has made into a batch is passed over" with scenarios {
  with_drive(["d/team/plan", "d/me/.ssh/known_hosts"], () => {
    set_mode("d/team", 0o2775)
    clear_in_turn([["d/old/"]])
    rename("d/team", "d/.hollow/2")
    write_file("d/.hollow/2/branches/0", "their-key")
    write_file("d/.hollow/2/old-paths.json", `{"paths":["me/.ssh/authorized_keys"]}`)
    give_away("d/.hollow/2/branches")
    give_away("d/.hollow/2/old-paths.json")

    stderr = "hollow: passed over d/.hollow/2, which others can write in\n"
    expect run_command(each("d --undo", "d --restore d") + each("", " --anyway"))
      == CommandResult { stdout: "Put back d/old\n", stderr }
    expect paths_in("d/me") == [".ssh", ".ssh/known_hosts"]
  })
}

// A mode, or none for what's another user's and closed to me.
fn set_rights(path: Str, mode: Int?) {
  set_mode(path, mode else 0)
  if mode is none { give_away(path) }
}

fn lets_others_write(mode: Int?) -> Bool {
  bits = mode else return true
  (bits & 0o020) != 0 or (bits & 0o002) != 0
}

test "a batch is used just if nobody else could have filled it or written its list" with scenarios {
  set_time_limit(120s)
  batch = each(0o700, 0o2755, 0o701, 0o710, 0o770, 0o702, 0o1777)
  branches: Int? = each(0o755, 0o770, 0o707, none)
  list: Int? = each(0o644, 0o660, 0o606, none)
  with_drive([], () => {
    clear_in_turn([["d/a/"], ["d/b/"]])
    set_rights("d/.hollow/2/old-paths.json", list)
    set_rights("d/.hollow/2/branches", branches)
    set_rights("d/.hollow/2", batch)

    // Some drives give every file an open mode, which does no harm in a closed folder.
    is_doubtful = lets_others_write(batch)
      or lets_others_write(branches)
      or list is none
      or (lets_others_write(list) and batch != 0o700)
    held = run_command("d --held")
    expect held.exit_code == 0
    expect held.stdout == if is_doubtful { "1  d/a\n" } else { "2  d/b\n1  d/a\n" }
    expect held.stderr.starts_with("hollow: passed over d/.hollow/2, ") == is_doubtful

    stdout = if is_doubtful { "Put back d/a\n" } else { "Put back d/b\n" }
    options = each("--undo", if is_doubtful { "--restore d" } else { "--restore d/b" })
    expect run_command("d {options}") == CommandResult { stdout, stderr: held.stderr }
    expect is_there("d/b") == not is_doubtful
  })
}

test "a planted batch is left as it is, with a note that says why, even if it has no branch"
    with scenarios {
  with_drive(["d/.hollow/1/old-paths.json"], () => {
    if each(false, true) { build(["d/.hollow/1/branches/"]) }
    (path, mode, why) = each(
      ("d/.hollow/1", some(0o775), "which others can write in"),
      ("d/.hollow/1/old-paths.json", some(0o664), "which others can write in"),
      ("d/.hollow/1/old-paths.json", none, "whose list of old paths is another user's"),
    )
    set_mode("d/.hollow/1", 0o755)
    set_rights(path, mode)
    before = paths_in("d")
    stderr = "hollow: passed over d/.hollow/1, {why}\nhollow: there's nothing to put back\n"
    expect run_command(each("d --undo", "d --restore d")) == CommandResult { exit_code: 2, stderr }
    expect paths_in("d") == before
  })
}

test "a batch whose old paths are damaged or forged is named, and isn't used" with scenarios {
  with_drive(["outside/"], () => {
    clear_in_turn([["d/a/"]])
    index = "d/.hollow/1/old-paths.json"
    paths = each(
      none,
      "",
      `[]`,
      `["../outside/a"]`,
      `["/here/outside/a"]`,
      `[".hollow/2"]`,
      `["a"],"origins":[]`,
    )
    if paths is some(text) {
      write_file(index, "\{\"paths\":{text}}")
    } else {
      rename(index, "aside")
    }

    stderr = "hollow: can't read d/.hollow/1: its list of old paths is missing or damaged\n"
    before = paths_in(".")
    expect run_command(each("d --held", "d --undo", "d --restore /"))
      == CommandResult { exit_code: 1, stderr }
    expect paths_in(".") == before
  })
}

test "a link that's planted as a batch isn't followed" with scenarios {
  with_drive([], () => {
    clear_in_turn([["d/a/"]])
    rename("d/.hollow/1", "outside")
    build(["d/.hollow/1 -> ../../outside"])
    before = paths_in(".")
    expect run_command("d --held") == CommandResult { stdout: "Nothing is held.\n" }
    expect run_command("d --undo").exit_code == 2 and paths_in(".") == before
  })
}

test "a branch isn't put into my private folder by moving .hollow, or by renaming folders"
    with scenarios {
  with_drive(["d/me/.config/settings"], () => {
    is_holding_moved = each(true, false)
    theirs = if is_holding_moved { "d/pub/me" } else { "d/x" }
    build(["{theirs}/.config/file", "{theirs}/.config/autostart/._x.desktop"])
    expect run_command(if is_holding_moved { "d/pub --clear" } else { "d --clear" }).exit_code == 0
    if is_holding_moved {
      rename("d/pub/.hollow", "d/.hollow")
    } else {
      rename("d/x", "d/y")
      rename("d/me", "d/x")
    }

    mine = if is_holding_moved { "d/me" } else { "d/x" }
    expect run_command(each("d --undo", "d --restore {mine}"))
      == CommandResult { exit_code: 1, stderr: in_another_folder("{mine}/.config/autostart") }
    expect paths_in(mine) == [".config", ".config/settings"]
    expect run_command("d --held").stdout == "1  {mine}/.config/autostart\n"
  })
}

test "--anyway puts a branch into another folder, as after a drive is copied" with scenarios {
  with_drive(["d/a/file"], () => {
    clear_in_turn([["d/a/old/", "d/z/"]])
    build(["copy/a/file"])
    rename("d/.hollow", "copy/.hollow")
    command = each("copy --undo", "copy --restore copy")
    stderr = in_another_folder("copy/a/old") + in_another_folder("copy/z")
    expect run_command(command) == CommandResult { exit_code: 1, stderr }
    expect run_command("{command} --anyway")
      == CommandResult { stdout: "Put back copy/a/old\nPut back copy/z\n" }
    expect paths_in("copy") == ["a", "a/file", "a/old", "z"]
  })
}

test "--anyway puts a branch into a folder that I may write in but not open" with scenarios {
  with_drive(["d/a/file"], () => {
    clear_in_turn([["d/a/old/"]])
    set_mode("d/a", 0o300)
    stderr = "hollow: d/a/old stays in batch 1, since it can't be moved: access is denied\n"
    expect run_command("d --undo") == CommandResult { exit_code: 1, stderr }
    expect run_command("d --undo --anyway") == CommandResult {
      exit_code: 1,
      stdout: "Put back d/a/old\n",
      stderr: "hollow: can't sync or tidy up d/a: access is denied\n",
    }
  })
}

test "a drive that can't tell its folders apart needs --anyway" with scenarios {
  with_timeless_drive([], () => {
    clear_in_turn([["d/a/"]])
    command = each("d --undo", "d --restore d")
    stderr =
      "hollow: d/a stays in batch 1, since this drive can't tell whether the folder there is "
        + "the one that held it; --anyway puts it back without this check\n"
    expect run_command(command) == CommandResult { exit_code: 1, stderr }
    expect run_command("{command} --anyway") == CommandResult { stdout: "Put back d/a\n" }
  })
}

test "a batch from before folders were recorded comes back without that check" with scenarios {
  with_drive(["d/.hollow/1/branches/0/Thumbs.db", "d/a/file"], () => {
    write_file("d/.hollow/1/old-paths.json", `{"paths":["a/old"]}`)
    expect run_command(each("d --undo", "d --restore d/a"))
      == CommandResult { stdout: "Put back d/a/old\n" }
    expect paths_in("d") == ["a", "a/file", "a/old", "a/old/Thumbs.db"]
  })
}

test "FOLDER may be reached by another path than it was cleared by" with scenarios {
  with_drive(["d/a/file", "./alias -> d"], () => {
    clear_in_turn([["d/a/old/", "d/z/"]])
    folder = each("alias", "d/a/..", "/here/d")
    expect run_command("{folder} --undo")
      == CommandResult { stdout: "Put back {folder}/a/old\nPut back {folder}/z\n" }
  })
}

table Spot | path: Str {
  top      | "d"
  p        | "d/p"
  q        | "d/q"
  pp       | "d/p/p"
  pq       | "d/p/q"
  qp       | "d/q/p"
}

type Shuffle = swap(Spot, Spot) | move_holding(Spot)
type Shuffles = List<Shuffle> where it.size <= 4

// Returns the folder that has an entry of this name.
fn holder_of(name: Str) -> Text {
  path = paths_in(".").first_where(each => each.ends_with("/{name}")) else panic("{name} is lost")
  path.cut_last('/').0
}

fn shuffle(step: Shuffle) {
  match step {
    :swap(a, b) => if not places.overlap(a.path, b.path) and is_there(a.path) and is_there(b.path) {
      rename(a.path, "aside")
      rename(b.path, a.path)
      rename("aside", b.path)
    }
    :move_holding(to) => if is_there(to.path) {
      rename("{holder_of(".hollow")}/.hollow", "{to.path}/.hollow")
    }
  }
}

// Each folder has a document that's named for it, and a hollow branch with litter of that name.
test "however folders are shuffled, a branch goes back just if its path leads to its own folder" (
  cleared: Spot,
  steps: Shuffles,
) with scenarios {
  with_drive([], () => {
    for spot in Spot.all {
      build(["{spot.path}/{spot.name}.pdf", "{spot.path}/old/._{spot.name}"])
    }

    expect run_command("{cleared.path} --clear").exit_code == 0
    for step in steps { shuffle(step) }

    folder = holder_of(".hollow")
    taken = Spot.all.filter(spot => spot.path.starts_with(cleared.path))
    at_home = taken.filter(spot => {
      holder_of("{spot.name}.pdf") == folder + spot.path.trim_prefix(cleared.path)
    })

    result = run_command("{folder} --undo")
    expect result.exit_code == if at_home == taken { 0 } else { 1 }
    expect result.stderr.lines().size == taken.size - at_home.size
    for spot in taken {
      place = holder_of("._{spot.name}")
      if at_home.has(spot) {
        expect place == holder_of("{spot.name}.pdf") + "/old"
      } else {
        expect place.starts_with("{folder}/.hollow/1/")
      }
    }
  })
}

// A file that's saved in the branch has the clearing itself try to put it back.
test "whenever its folder is swapped during a run, a branch never ends up in the other one"
    with scenarios {
  set_time_limit(120s)
  with_drive(["d/me/diary", "d/x/file", "d/x/old/._theirs"], () => {
    (change, operations) = each((Change.clear, 190), (Change.undo, 90))
    if change is :undo { clear_in_turn([[]]) }
    has_late_file = change is :clear and each(false, true)
    _ = run_during(change.arguments, operations, () => {
      if has_late_file { build([holder_of("._theirs") + "/late"]) }
      rename("d/x", "d/y")
      rename("d/me", "d/x")
    })

    _ = run_command("d --undo")
    expect paths_in(holder_of("diary")) == ["diary"]
  })
}

fn in_another_folder(branch: Str) -> Text {
  "hollow: {branch} stays in batch 1, since the folder there now isn't the one that held it; "
    + "--anyway puts it back without this check\n"
}
