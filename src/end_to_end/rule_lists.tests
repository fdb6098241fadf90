// Which list of rules is used, and what happens if it can't be.
import io
import server/scenarios { CommandResult, run_command, write_file }
import ../main { listed, on_disk, paths_in, set_mode, with_drive }

test "the user's list replaces the defaults, and a named list replaces that" with scenarios {
  with_drive(["d/a/Thumbs.db", "d/b/x.tmp", "d/c/x.bak"], () => {
    write_file("/home/ann/.config/hollow/rules", "litter *.tmp")
    write_file("named", "litter *.bak")
    write_file("defaults", run_command("--default-rules").stdout)
    expect listed("d") == ["d/b"]
    expect listed("d --rules named") == ["d/c"]
    expect listed("d --rules defaults") == ["d/a"]
  })
}

test "an account whose home isn't a folder gets the defaults" with scenarios {
  with_drive(["d/a/Thumbs.db", "/home/ann"], () => { expect listed("d") == ["d/a"] })
}

test "a list that's wrong or can't be read stops the survey" with scenarios {
  with_drive(["d/a/", "/home/ann/.config/hollow/rules"], () => {
    set_mode("/home/ann/.config/hollow/rules", 0)
    write_file("wrong", "litter a\nlitter")
    (arguments, message) = each(
      ("d --rules wrong", "wrong:2: the pattern is missing"),
      ("d --rules gone", "gone: no such file or folder"),
      ("d", "/home/ann/.config/hollow/rules: access is denied"),
    )
    expect run_command(arguments) == CommandResult { exit_code: 2, stderr: "hollow: {message}\n" }
  })
}

// The defaults would lack the user's keep rules.
test "a list of the user's that isn't a text file stops the survey" with scenarios {
  with_drive(["d/a/"], () => {
    path = "/home/ann/.config/hollow/rules"
    write_file(path + each("", "/inner"), [0xff])
    result = run_command("d -0")
    expect result.exit_code == 2 and result.stdout == ""
    expect result.stderr.starts_with("hollow: {path}: ")
  })
}

test "a list of the user's that's behind a broken link stops the survey" with scenarios {
  with_drive(["d/inbox/", "/home/ann/.config/hollow/rules -> /share/rules"], () => {
    result = run_command("d -0")
    expect result.exit_code == 2 and result.stdout == ""
  })
}

test "wherever a link is on the way to the list, the defaults apply only if there's surely none"
    with scenarios {
  (link, rest) = each(
    ("/home/ann", "/.config/hollow/rules"),
    ("/home/ann/.config", "/hollow/rules"),
    ("/home/ann/.config/hollow", "/rules"),
    ("/home/ann/.config/hollow/rules", ""),
  )
  with_drive(["d/a/", "d/inbox/", "{link} -> /share/ann"], () => {
    if each(false, true) { write_file("/share", "") }
    expect run_command("d -0") == CommandResult {
      exit_code: 2,
      stderr: "hollow: can't look for your rules, since the link {link} is broken\n",
    }

    on_disk(() => io.remove("/share"))
    if rest != "" {
      write_file("/share/ann/other", "")
      expect listed("d") == ["d/a", "d/inbox"]
    }

    write_file("/share/ann{rest}", "keep inbox/")
    expect listed("d") == ["d/a"]
  })
}

test "a list that's wrong stops a clearing before anything moves" with scenarios {
  with_drive(["d/old/a.tmp"], () => {
    write_file("bad.rules", "litter *.tmp\nkeep a/b\n")
    stderr = "hollow: bad.rules:2: a pattern matches one name, and not a path\n"
    expect run_command("d --clear --rules bad.rules") == CommandResult { exit_code: 2, stderr }
    expect paths_in("d") == ["old", "old/a.tmp"]
  })
}
