// A branch only goes back into the folder that it was taken from, unless the user says --anyway.
import server/scenarios { CommandResult, run_command, write_file }
import ../main {
  Change, build, clear_in_turn, is_there, paths_in, rename, run_during, set_mode, with_drive,
  with_timeless_drive,
}
import ../places

fn in_another_folder(branch: Str) -> Text {
  "hollow: {branch} stays in batch 1, since the folder there now isn't the one that held it; "
    + "--anyway puts it back without this check\n"
}

table Spot | path: Str {
  top      | "d"
  p        | "d/p"
  q        | "d/q"
  pp       | "d/p/p"
  pq       | "d/p/q"
  qp       | "d/q/p"
}

type Shuffle = swap(Spot, Spot) | move_holding(Spot)
type Shuffles = List<Shuffle> where it.size <= 4

// Returns the folder that has an entry of this name.
fn holder_of(name: Str) -> Text {
  path = paths_in(".").first_where(each => each.ends_with("/{name}")) else panic("{name} is lost")
  path.cut_last('/').0
}

fn shuffle(step: Shuffle) {
  match step {
    :swap(a, b) => if not places.overlap(a.path, b.path) and is_there(a.path) and is_there(b.path) {
      rename(a.path, "aside")
      rename(b.path, a.path)
      rename("aside", b.path)
    }
    :move_holding(to) => if is_there(to.path) {
      rename("{holder_of(".hollow")}/.hollow", "{to.path}/.hollow")
    }
  }
}

test "a branch isn't put into my private folder by moving .hollow, or by renaming folders"
    with scenarios {
  with_drive(["d/me/.config/settings"], () => {
    is_holding_moved = each(true, false)
    theirs = if is_holding_moved { "d/pub/me" } else { "d/x" }
    build(["{theirs}/.config/file", "{theirs}/.config/autostart/._x.desktop"])
    expect run_command(if is_holding_moved { "d/pub --clear" } else { "d --clear" }).exit_code == 0
    if is_holding_moved {
      rename("d/pub/.hollow", "d/.hollow")
    } else {
      rename("d/x", "d/y")
      rename("d/me", "d/x")
    }

    mine = if is_holding_moved { "d/me" } else { "d/x" }
    expect run_command(each("d --undo", "d --restore {mine}"))
      == CommandResult { exit_code: 1, stderr: in_another_folder("{mine}/.config/autostart") }
    expect paths_in(mine) == [".config", ".config/settings"]
    expect run_command("d --held").stdout == "1  {mine}/.config/autostart\n"
  })
}

test "--anyway puts a branch into another folder, as after a drive is copied" with scenarios {
  with_drive(["d/a/file"], () => {
    clear_in_turn([["d/a/old/", "d/z/"]])
    build(["copy/a/file"])
    rename("d/.hollow", "copy/.hollow")
    command = each("copy --undo", "copy --restore copy")
    stderr = in_another_folder("copy/a/old") + in_another_folder("copy/z")
    expect run_command(command) == CommandResult { exit_code: 1, stderr }
    expect run_command("{command} --anyway")
      == CommandResult { stdout: "Put back copy/a/old\nPut back copy/z\n" }
    expect paths_in("copy") == ["a", "a/file", "a/old", "z"]
  })
}

test "--anyway puts a branch into a folder that I may write in but not open" with scenarios {
  with_drive(["d/a/file"], () => {
    clear_in_turn([["d/a/old/"]])
    set_mode("d/a", 0o300)
    stderr = "hollow: d/a/old stays in batch 1, since it can't be moved: access is denied\n"
    expect run_command("d --undo") == CommandResult { exit_code: 1, stderr }
    expect run_command("d --undo --anyway") == CommandResult {
      exit_code: 1,
      stdout: "Put back d/a/old\n",
      stderr: "hollow: can't sync or tidy up d/a: access is denied\n",
    }
  })
}

test "a drive that can't tell its folders apart needs --anyway" with scenarios {
  with_timeless_drive([], () => {
    clear_in_turn([["d/a/"]])
    command = each("d --undo", "d --restore d")
    stderr =
      "hollow: d/a stays in batch 1, since this drive can't tell whether the folder there is "
        + "the one that held it; --anyway puts it back without this check\n"
    expect run_command(command) == CommandResult { exit_code: 1, stderr }
    expect run_command("{command} --anyway") == CommandResult { stdout: "Put back d/a\n" }
  })
}

test "a batch from before folders were recorded comes back without that check" with scenarios {
  with_drive(["d/.hollow/1/branches/0/Thumbs.db", "d/a/file"], () => {
    write_file("d/.hollow/1/old-paths.json", `{"paths":["a/old"]}`)
    expect run_command(each("d --undo", "d --restore d/a"))
      == CommandResult { stdout: "Put back d/a/old\n" }
    expect paths_in("d") == ["a", "a/file", "a/old", "a/old/Thumbs.db"]
  })
}

test "FOLDER may be reached by another path than it was cleared by" with scenarios {
  with_drive(["d/a/file", "./alias -> d"], () => {
    clear_in_turn([["d/a/old/", "d/z/"]])
    folder = each("alias", "d/a/..", "/here/d")
    expect run_command("{folder} --undo")
      == CommandResult { stdout: "Put back {folder}/a/old\nPut back {folder}/z\n" }
  })
}

// Each folder has a document that's named for it, and a hollow branch with litter of that name.
test "however folders are shuffled, a branch goes back just if its path leads to its own folder" (
  cleared: Spot,
  steps: Shuffles,
) with scenarios {
  with_drive([], () => {
    for spot in Spot.all {
      build(["{spot.path}/{spot.name}.pdf", "{spot.path}/old/._{spot.name}"])
    }

    expect run_command("{cleared.path} --clear").exit_code == 0
    for step in steps { shuffle(step) }

    folder = holder_of(".hollow")
    taken = Spot.all.filter(spot => spot.path.starts_with(cleared.path))
    at_home = taken.filter(spot => {
      holder_of("{spot.name}.pdf") == folder + spot.path.trim_prefix(cleared.path)
    })

    result = run_command("{folder} --undo")
    expect result.exit_code == if at_home == taken { 0 } else { 1 }
    expect result.stderr.lines().size == taken.size - at_home.size
    for spot in taken {
      place = holder_of("._{spot.name}")
      if at_home.has(spot) {
        expect place == holder_of("{spot.name}.pdf") + "/old"
      } else {
        expect place.starts_with("{folder}/.hollow/1/")
      }
    }
  })
}

// A file that's saved in the branch has the clearing itself try to put it back.
test "whenever its folder is swapped during a run, a branch never ends up in the other one"
    with scenarios {
  set_time_limit(120s)
  with_drive(["d/me/diary", "d/x/file", "d/x/old/._theirs"], () => {
    (change, operations) = each((Change.clear, 190), (Change.undo, 90))
    if change is :undo { clear_in_turn([[]]) }
    has_late_file = change is :clear and each(false, true)
    _ = run_during(change.arguments, operations, () => {
      if has_late_file { build([holder_of("._theirs") + "/late"]) }
      rename("d/x", "d/y")
      rename("d/me", "d/x")
    })

    _ = run_command("d --undo")
    expect paths_in(holder_of("diary")) == ["diary"]
  })
}
