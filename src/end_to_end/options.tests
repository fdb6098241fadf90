// How FOLDER may be given, and which options go together.
import server/scenarios { CommandResult, run_command }
import ../main { build, clear_in_turn, is_there, listed, paths_in, set_mode, with_drive }

test "with no folder, the current one is surveyed" with scenarios {
  // The simulated machine always has a folder named data.
  with_drive(["d/a/", "data/file"], () => { expect listed("") == ["./d"] })
}

test "the surveyed folder may be named by a link" with scenarios {
  with_drive(["d/a/", "d/b/", "d/link -> /here/d/a", "./alias -> d"], () => {
    expect listed("alias") == ["alias/b"]
  })
}

test "FOLDER may be a link to anywhere, or be left out" with scenarios {
  with_drive(["/share/a/", "./alias -> /share", "b/", "data/file"], () => {
    expect run_command("alias --clear").exit_code == 0 and not is_there("/share/a")
    expect run_command("--clear").exit_code == 0 and not is_there("b")
  })
}

test "a survey that can't start prints nothing, and exits with 2" with scenarios {
  with_drive(["d/file", "d/locked/"], () => {
    set_mode("d/locked", 0)
    (path, reason) = each(
      ("x", "no such file or folder"),
      ("d/file", "it isn't a folder"),
      ("d/locked", "access is denied"),
    )
    expect run_command(path + each("", " -0"))
      == CommandResult { exit_code: 2, stderr: "hollow: {path}: {reason}\n" }
  })
}

test "--anyway is refused with a plain survey or --held" with scenarios {
  with_drive(["d/a/"], () => {
    result = run_command(each("d", "d --spared", "d --held", "--default-rules") + " --anyway")
    expect result.exit_code == 2 and result.stdout == ""
    expect result.stderr.contains("--anyway can only be used with --null")
  })
}

test "the four options go with no other mode, and --held doesn't go with --anyway" with scenarios {
  with_drive([], () => {
    clear_in_turn([["d/a/"]])
    build(["d/b/"])
    before = paths_in("d")
    options = ["--clear", "--held", "--undo", "--restore d", "-0", "--spared", "--default-rules"]
    for at, first in options[..4] {
      for second in options[at + 1..].map(each => each) + if at == 1 { ["--anyway"] } else { [] } {
        result = run_command("d {first} {second}")
        expect result.exit_code == 2 and result.stdout == "" and result.stderr.contains("be used")
      }
    }

    expect paths_in("d") == before
  })
}
