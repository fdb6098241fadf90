// Surveys that can't read some part of the drive, or that meet a change as they run.
import server/scenarios { CommandResult, run_command, write_file }
import ../main {
  build, is_there, paths_in, rename, run_during, set_mode, with_drive, with_withholding_drive,
}

const held_back: Str =
  "hollow: the paths were held back, since the survey is incomplete; --anyway prints them\n"

test "an unreadable folder is reported, and the survey goes on" with scenarios {
  with_drive(["d/a/locked/", "d/b/"], () => {
    set_mode("d/a/locked", 0)
    result = run_command("d")
    expect result.exit_code == 1
    expect result.stderr == "hollow: can't read d/a/locked: access is denied\n"
    expect result.stdout.contains("d/b\n") and not result.stdout.contains("d/a")
  })
}

test "litter that can't be read saves its branch" with scenarios {
  with_drive(["d/a/Thumbs.db"], () => {
    (path, mode) = each(("d/a/Thumbs.db", 0), ("d/a", 0o444))
    set_mode(path, mode)
    expect run_command("d") == CommandResult {
      exit_code: 1,
      stdout: "No hollow branches among 2 folders.\n",
      stderr: "hollow: can't read d/a/Thumbs.db: access is denied\n",
    }
  })
}

test "a file in a cache that can't be read saves its branch too" with scenarios {
  with_drive(["d/a/@eaDir/small.jpg"], () => {
    set_mode("d/a/@eaDir/small.jpg", 0)
    expect run_command("d -0 --anyway") == CommandResult {
      exit_code: 1,
      stderr: "hollow: can't read d/a/@eaDir/small.jpg: access is denied\n",
    }
  })
}

test "in every format, a part that can't be read or followed exits with 1" with scenarios {
  with_drive(["d/a/Thumbs.db", "d/b/", "d/link -> ../outside/x", "outside/x/"], () => {
    (path, mode, warning) = each(
      ("d/a", 0, "can't read d/a"),
      ("d/a", 0o444, "can't read d/a/Thumbs.db"),
      ("d/a/Thumbs.db", 0, "can't read d/a/Thumbs.db"),
      ("outside", 0, "can't follow d/link"),
    )
    set_mode(path, mode)
    stdout = if path == "outside" { "d/a\0d/b\0" } else { "d/b\0" }
    stderr = "hollow: {warning}: access is denied\n"
    null = each("d -0", "d --null")
    expect run_command(null) == CommandResult { exit_code: 1, stderr: stderr + held_back }
    expect run_command("{null} --anyway") == CommandResult { exit_code: 1, stdout, stderr }

    report = run_command(each("d", "d --spared"))
    expect report.exit_code == 1 and report.stderr == stderr
  })
}

test "each problem is named, even if nothing is listed" with scenarios {
  with_drive(["d/a/", "d/b/"], () => {
    set_mode("d/a", 0)
    set_mode("d/b", 0)
    stderr = "hollow: can't read d/a: access is denied\nhollow: can't read d/b: access is denied\n"
    expect run_command("d -0") == CommandResult { exit_code: 1, stderr: stderr + held_back }
  })
}

// `hollow d -0 | xargs -0 rm -r` ignores the exit code.
test "a pipe doesn't get a folder that a link in an unreadable one needs" with scenarios {
  with_drive(["d/private/latest -> ../scans", "d/scans/"], () => {
    set_mode("d/private", 0)
    result = run_command("d -0")
    expect result.exit_code == 1 and result.stdout == ""
  })
}

test "--anyway changes nothing after a complete survey" with scenarios {
  with_drive(["d/work/a.pdf", "d/old/2009/.DS_Store", "d/temp/.DS_Store"], () => {
    expect run_command(each("d -0", "d -0 --anyway")) == CommandResult { stdout: "d/old\0d/temp\0" }
  })
}

test "an incomplete survey is still held back with --min-clicks" with scenarios {
  with_drive(["d/a/b/", "d/c/", "d/locked/"], () => {
    set_mode("d/locked", 0)
    stderr = "hollow: can't read d/locked: access is denied\n"
    expect run_command("d -0 --min-clicks 2")
      == CommandResult { exit_code: 1, stderr: stderr + held_back }
    expect run_command("d --clear --min-clicks 2").exit_code == 1 and is_there("d/a")
    expect run_command("d --clear --anyway --min-clicks 2").exit_code == 1
    expect is_there("d/c") and not is_there("d/a")
  })
}

test "after an incomplete survey, only --anyway clears, and both exit with 1" with scenarios {
  with_drive(["d/a/", "d/locked/"], () => {
    set_mode("d/locked", 0)
    surveyed = run_command("d")
    refusal = "nothing was cleared, since the survey is incomplete; --anyway clears what's listed"
    expect run_command("d --clear")
      == CommandResult { ..surveyed, stderr: "{surveyed.stderr}hollow: {refusal}\n" }
    expect is_there("d/a") and not is_there("d/.hollow")

    expect run_command("d --clear --anyway")
      == CommandResult { ..surveyed, stdout: "{surveyed.stdout}Cleared 1 branch into batch 1.\n" }
    expect surveyed.exit_code == 1 and not is_there("d/a")
  })
}

test "a folder that's listed but can't be looked up is named, and nothing moves" with scenarios {
  with_withholding_drive(["d/clients/Smith?/contract.pdf", "d/old/", "d/work/a"], () => {
    if each(false, true) { build(["d/clients/letter.pdf"]) }
    before = paths_in("d")
    result = run_command("d --clear")
    expect result.exit_code == 1 and paths_in("d") == before
    expect result.stderr.lines()[0] == "hollow: can't read d/clients/Smith: no such file or folder"
    expect run_command("d -0 --anyway").stdout == "d/old\0"
  })
}

test "whenever a subfolder is renamed, a pipe doesn't get what depends on it" with scenarios {
  holder = each("d", "d/a")
  beside = each("Thumbs.db", "thesis.odt")
  new_name = each("0", "3")  // The second takes the place of a folder that may have been walked.
  entries: List<Text> = ["{beside}", "3/", "4/link -> ../scans", "5/", "scans/"]
  with_drive(entries.map(entry => "{holder}/{entry}").map(entry => entry[..]), () => {
    result = run_during("d -0", 90, () => rename("{holder}/4", "{holder}/{new_name}"))
    expect result.exit_code <= 1 and not result.stdout.contains("scans")
  })
}

// Once the folder is moved back, its name is that of content again.
test "whenever a folder with content is moved aside, it isn't listed" with scenarios {
  with_drive(["d/a/b/c/thesis.odt", "d/e/"], () => {
    folder = each("d/a", "d/a/b", "d/a/b/c")
    result = run_during("d -0 --anyway", 60, () => rename(folder, "aside"))

    // What's above the folder is truly hollow if the walk came too late to meet it.
    expect result.exit_code <= 1
      and not result.stdout.split('\0').any(path => path.starts_with(folder))
  })
}

// The shell does that in `hollow | tee report`.
test "a file that's saved in the top during the survey is no cause for a warning" with scenarios {
  with_drive(["d/a/"], () => {
    result = run_during("d -0", 30, () => write_file("d/report", ""))
    expect result == CommandResult { stdout: "d/a\0" }
  })
}

test "whenever litter is really deleted beside a document, there's no warning" with scenarios {
  with_drive(["d/a/Thumbs.db", "d/a/file", "d/old/"], () => {
    expect run_during("d -0", 60, () => rename("d/a/Thumbs.db", "aside"))
      == CommandResult { stdout: "d/old\0" }
  })
}
