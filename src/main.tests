// Runs the real main on a simulated machine, for the tests in end_to_end/.
import io
import sim
import system
import unix { FileInfo }
import server/scenarios { CommandResult, main_host, run_command }
import ./drives

// Runs the scene on an ordinary disk that has these entries, which are as `drives.build` takes
// them.
pub fn with_drive(entries: [Str], scene: fn()) { with_machine(main_with_times, entries, scene) }

// The same, on a drive that doesn't say when a folder was created.
pub fn with_timeless_drive(entries: [Str], scene: fn()) { with_machine(main, entries, scene) }

// The same, on a drive that lists an entry "a?" as "a", and then won't look it up.
pub fn with_withholding_drive(entries: [Str], scene: fn()) {
  with_machine(main_with_withheld_names, entries, scene)
}

fn with_machine(program: concurrent fn() -> u8, entries: [Str], scene: fn()) {
  scenarios.run(program, autostart: false, settings: ["HOME=/home/ann"], () => {
    build(entries)
    scene()
  })
}

fn main_with_times() -> u8 {
  with FileInfo = drives.CreationTimes {} { main() }
}

fn main_with_withheld_names() -> u8 {
  with FileInfo = drives.WithheldNames {} { main_with_times() }
}

// Runs `action` on the machine's disk, where it mustn't fail.
pub fn on_disk<R>(action: fn() -> R fails io.Error) -> R {
  main_host().run_function(() => action() catch e { panic("{e}") })
}

pub fn build(entries: [Str]) { on_disk(() => drives.build(entries)) }
pub fn set_mode(path: Str, mode: Int) { on_disk(() => drives.set_mode(path, mode)) }
pub fn give_away(path: Str) { on_disk(() => drives.give_away(path)) }
pub fn is_there(path: Str) -> Bool { on_disk(() => io.exists(system.any_path(path))) }

pub fn rename(from: Str, to: Str) {
  on_disk(() => io.rename(system.any_path(from), system.any_path(to)))
}

// Returns the path of everything below the folder.
pub fn paths_in(folder: Str) -> List<Text> { on_disk(() => drives.paths_in(folder)) }

// Returns the paths in the ranking of a survey that has no problems.
pub fn listed(arguments: Str) -> List<Text> {
  result = run_command(arguments)
  expect result.exit_code == 0 and result.stderr == ""
  result.stdout.lines().filter(line => line.starts_with(" ")).map(line => Text(line[16..]))
}

pub fn spared(arguments: Str) -> List<Text> {
  stdout = run_command("{arguments} --spared").stdout
  (_, some(section)) = stdout.cut_text("\nSpared:\n") else return []
  section.lines().map(line => Text(line.trim()))
}

// Clears each group of new entries into a batch of its own.
pub fn clear_in_turn(groups: [List<Str>]) {
  for entries in groups {
    build(entries)
    expect run_command("d --clear").exit_code == 0
  }
}

// The commands that change the drive.
pub table Change | arguments: Str {
  clear          | "d --clear"
  undo           | "d --undo"
  restore        | "d --restore d"
}

// Has someone else make a change just before one of the command's file operations, and tries each.
// `operations` has to be more than the command makes.
pub fn run_during(arguments: Str, operations: Int, change: concurrent fn()) -> CommandResult {
  run_paused(arguments, operations, _ => change())
}

// Kills the command just before one of its file operations, and tries each.
pub fn run_and_kill(arguments: Str, operations: Int) {
  _ = run_paused(arguments, operations, caller => _ = sim.kill(caller))
}

fn run_paused(arguments: Str, operations: Int, meanwhile: concurrent fn(Int)) -> CommandResult {
  operation = each(1..=operations)
  (result, paused) =
    sim.pause_at_file_operation(operation, 1m, () => run_command(arguments), meanwhile)
  if operation == operations { expect paused is none }  // So no moment was left out.
  result
}
