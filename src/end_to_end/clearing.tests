// Moving the listed branches into a batch with --clear.
import server/scenarios { CommandResult, main_host, run_command }
import ../main { build, is_there, paths_in, rename, run_during, with_drive }

test "--clear prints the table, and moves each branch whole into the next batch" with scenarios {
  with_drive(["d/a/b/Thumbs.db", "d/c/@eaDir/small.jpg", "d/c/file"], () => {
    stdout = run_command("d").stdout + "Cleared 2 branches into batch 1.\n"
    expect run_command("d --clear") == CommandResult { stdout }
    expect paths_in("d").filter(path => not path.starts_with(".hollow")) == ["c", "c/file"]
    expect paths_in("d/.hollow/1/branches") == ["0", "0/b", "0/b/Thumbs.db", "1", "1/small.jpg"]

    build(["d/a/"])
    expect run_command("d --clear").stdout.ends_with(".\nCleared 1 branch into batch 2.\n")
  })
}

test "a file in .hollow takes up a number, but holds nothing to put back" with scenarios {
  with_drive(["d/.hollow/9", "d/old/.DS_Store", "d/work/a.pdf"], () => {
    stdout = """
      clicks  litter  branch
           1       1  d/old

      1 hollow branch among 4 folders, with 1 pointless click.
      Cleared 1 branch into batch 10.

      """
    expect run_command("d --clear") == CommandResult { stdout }
    expect run_command("d --restore d/work")
      == CommandResult { exit_code: 2, stderr: "hollow: there's nothing to put back\n" }
  })
}

test "with nothing to clear, there's no batch" with scenarios {
  with_drive(["d/file"], () => {
    expect run_command("d --clear")
      == CommandResult { stdout: "No hollow branches among 1 folder.\n" }
    expect paths_in("d") == ["file"]
  })
}

test "if .hollow isn't a real folder, nothing moves" with scenarios {
  planted = each("d/.hollow", "d/.hollow -> ../outside", "d/.hollow -> gone")
  with_drive([each("d/a/", "d/a/.DS_Store", "d/a/file"), "outside/", planted], () => {
    expect run_command(each("d --clear", "d --held", "d --undo", "d --restore d"))
      == CommandResult { exit_code: 2, stderr: "hollow: d/.hollow: it isn't a folder\n" }
    expect is_there("d/a") and paths_in("outside").is_empty()
  })
}

test "a branch on another disk is left, and if that's all there's no batch" with scenarios {
  with_drive(["d/usb/old/"], () => {
    main_host().edit_disk(disk => disk.mount("d/usb"))
    stdout = run_command("d").stdout
    result = run_command("d --clear")
    expect result.exit_code == 1 and result.stdout == stdout
    expect result.stderr.starts_with("hollow: left d/usb/old in place, since it can't be moved: ")
    expect paths_in("d") == ["usb", "usb/old"]

    build(["d/z/"])
    again = run_command("d --clear")
    expect again.exit_code == 1 and again.stdout.ends_with("Cleared 1 branch into batch 1.\n")
  })
}

test "whenever a file is saved in a branch, it stays there with what its neighbor links to"
    with scenarios {
  with_drive(["d/a/", "d/b/._link -> ../a", "d/c/"], () => {
    result = run_during("d --clear", 170, () => if is_there("d/b") { build(["d/b/thesis"]) })
    expect not paths_in("d").any(path => path.starts_with(".hollow") and path.ends_with("thesis"))
    expect is_there("d/a") == is_there("d/b/thesis")
    if result.stdout.contains("  d/b\n") and is_there("d/b") {
      expect result.exit_code == 1 and not is_there("d/c")
      expect result.stderr.lines() == [
        "hollow: left d/a in place, since the link d/b/._link needs it",
        "hollow: left d/b in place, since it now holds thesis",
      ]
    }
  })
}

test "a changed branch that can't be put straight back is held, and can be put back later"
    with scenarios {
  with_drive(["d/a/"], () => {
    slot = "d/.hollow/1/branches/0"
    result =
      run_during("d --clear", 120, () => if is_there(slot) { build(["{slot}/thesis", "d/a/"]) })
    if result.exit_code == 0 { return }

    expect result.exit_code == 1 and not result.stdout.contains("Cleared")
    expect result.stderr.starts_with("hollow: d/a is held in batch 1, though it now holds thesis, ")
    rename("d/a", "aside")
    expect run_command("d --undo").exit_code == 0 and is_there("d/a/thesis")
  })
}
