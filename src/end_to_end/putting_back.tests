// Listing the held branches with --held, and putting them back with --undo and --restore.
import server/scenarios { CommandResult, run_command, write_file }
import ../main { build, clear_in_turn, is_there, paths_in, rename, with_drive }

test "--held lists the newest batch first, and each in its table's order" with scenarios {
  with_drive(["d/file"], () => {
    expect run_command("d --held") == CommandResult { stdout: "Nothing is held.\n" }
    build(["d/.hollow/8"])
    clear_in_turn([["d/a\nb/", "d/z/y/"], ["d/z/"]])
    write_file("/home/ann/.config/hollow/rules", "no rule")
    expect run_command(each("d", "d/") + " --held")
      == CommandResult { stdout: "10  d/z\n9  d/z\n9  d/a\\x0ab\n" }
  })
}

test "--undo puts back a batch at a time, even after FOLDER is renamed, and leaves no trace"
    with scenarios {
  with_drive(["d/work/file"], () => {
    clear_in_turn([["d/a/", "d/work/b/c/Thumbs.db"], ["d/e\nf/"]])
    rename("d", "new")
    expect run_command("new --undo") == CommandResult { stdout: "Put back new/e\\x0af\n" }
    expect not is_there("new/.hollow/2")
    expect run_command("new --undo")
      == CommandResult { stdout: "Put back new/work/b\nPut back new/a\n" }
    expect paths_in("new")
      == ["a", "e\nf", "work", "work/b", "work/b/c", "work/b/c/Thumbs.db", "work/file"]
    expect run_command("new --undo")
      == CommandResult { exit_code: 2, stderr: "hollow: there's nothing to put back\n" }
  })
}

test "a branch whose place is taken or gone stays held, and the rest go on" with scenarios {
  with_drive(["d/a/b/file", "outside/b/"], () => {
    clear_in_turn([["d/a/b/old/", "d/z/"]])
    (moved, planted, why) = each(
      ("d/a/b", "d/a/b/old/", "something else is there now"),
      ("d/a/b", "d/a/b/old", "something else is there now"),
      ("d/a/b", "d/a/b/old -> gone", "something else is there now"),
      ("d/a/b", "d/a/", "the folder that held it is gone"),
      ("d/a/b", "d/a/b", "the folder that held it is gone"),
      ("d/a/b", "d/a/b -> /here/outside/b", "a folder above it is now a link"),
      ("d/a", "d/a -> ../outside", "a folder above it is now a link"),
    )
    rename(moved, "aside")
    build([planted])
    stderr = "hollow: d/a/b/old stays in batch 1, since {why}\n"
    anyway = each("", " --anyway")
    expect run_command("d --restore d/a/b/old{anyway}") == CommandResult { exit_code: 1, stderr }
    expect run_command("d --undo{anyway}")
      == CommandResult { exit_code: 1, stdout: "Put back d/z\n", stderr }

    expect run_command("d --held").stdout == "1  d/a/b/old\n" and paths_in("outside") == ["b"]
  })
}

test "--restore takes any spelling of a path at, in or above a branch" with scenarios {
  with_drive(["d/a/file", "./alias -> d", "d/short -> a"], () => {
    clear_in_turn([["d/a/old/x/", "d/older/"], ["d/b/"]])
    path = each(
      "d/a/old",
      "d/a/old/x/never-was",
      "d/a/",
      "./d//a/./old/",
      "/here/d/a",
      "d/older/../a/old",
      "../here/alias/a/old",
      "d/short/old",
      "d/short/../a",
    )
    expect run_command(each("d --restore {path}", "--restore {path} d"))
      == CommandResult { stdout: "Put back d/a/old\n" }
    expect run_command("d --held").stdout == "2  d/b\n1  d/older\n"
  })
}

test "--restore goes through every batch, newest first, so a branch can return into another"
    with scenarios {
  with_drive(["d/a/file", "./alias -> d"], () => {
    clear_in_turn([["d/a/b/"]])
    rename("d/a/file", "d/file")
    clear_in_turn([[]])
    expect run_command("d --restore " + each("d/a/b", "d", "alias", ".", "/"))
      == CommandResult { stdout: "Put back d/a\nPut back d/a/b\n" }
    expect paths_in("d") == ["a", "a/b", "file"]
  })
}

test "--restore of a path that names no held branch exits with 2" with scenarios {
  with_drive(["./loop -> loop"], () => {
    clear_in_turn([["d/old/"]])
    expect run_command("d --restore " + each("old", "d/ol", "d/older", "d/.hollow/1", "loop"))
      == CommandResult { exit_code: 2, stderr: "hollow: there's nothing to put back\n" }
  })
}

test "a link at a branch's old path doesn't lead --restore to other branches" with scenarios {
  with_drive([], () => {
    clear_in_turn([["d/a/", "d/b/"]])
    build(["d/a -> ."])
    result = run_command("d --restore d/a")
    expect result.exit_code == 1 and result.stdout == "" and not is_there("d/b")
  })
}

test "a drive is cleared twice, and then put back" with scenarios {
  entries: List<Str> = [
    "d/work/a.pdf", "d/old/2009/.DS_Store", "d/old/misc/Thumbs.db", "d/work/temp/.DS_Store",
    "d/inbox/.keep",
  ]
  with_drive(entries, () => {
    write_file("my.rules", "litter .DS_Store\nkeep .keep\n")
    first = """
      clicks  litter  branch
           3       2  d/old
           1       1  d/work/temp

      2 hollow branches among 7 folders, with 4 pointless clicks.
      Cleared 2 branches into batch 1.

      """
    expect run_command("d --clear") == CommandResult { stdout: first }

    kept = """
      No hollow branches among 4 folders.

      Spared:
        d/.hollow: a keep rule covers it
        d/inbox: it has a keep marker

      """
    expect run_command("d --spared --rules my.rules") == CommandResult { stdout: kept }

    build(["d/work/temp/.DS_Store", "d/new/.DS_Store"])
    second = """
      clicks  litter  branch
           1       1  d/new
           1       1  d/work/temp

      2 hollow branches among 6 folders, with 2 pointless clicks.
      Cleared 2 branches into batch 2.

      """
    expect run_command("d --clear") == CommandResult { stdout: second }
    expect run_command("d --held")
      == CommandResult { stdout: "2  d/new\n2  d/work/temp\n1  d/old\n1  d/work/temp\n" }
    expect run_command("d --restore d/old/2009") == CommandResult { stdout: "Put back d/old\n" }
    expect run_command("d --undo")
      == CommandResult { stdout: "Put back d/new\nPut back d/work/temp\n" }
    expect run_command("d --undo") == CommandResult {
      exit_code: 1,
      stderr: "hollow: d/work/temp stays in batch 1, since something else is there now\n",
    }

    last = """
      clicks  litter  branch
           3       2  d/old
           1       1  d/new
           1       1  d/work/temp

      3 hollow branches among 9 folders, with 5 pointless clicks.

      """
    expect run_command("d") == CommandResult { stdout: last }
  })
}
