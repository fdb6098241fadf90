// Batches that someone else may have made, or that are damaged.
import server/scenarios { CommandResult, run_command, write_file }
import ../main { build, clear_in_turn, give_away, is_there, paths_in, rename, set_mode, with_drive }

// A mode, or none for what's another user's and closed to me.
fn set_rights(path: Str, mode: Int?) {
  set_mode(path, mode else 0)
  if mode is none { give_away(path) }
}

fn lets_others_write(mode: Int?) -> Bool {
  bits = mode else return true
  (bits & 0o020) != 0 or (bits & 0o002) != 0
}

test "another user's batch is passed over" with scenarios {
  with_drive([], () => {
    clear_in_turn([["d/a/"], ["d/b/"]])
    give_away("d/.hollow/2")
    stderr = "hollow: passed over d/.hollow/2, which is another user's\n"
    expect run_command("d --held") == CommandResult { stdout: "1  d/a\n", stderr }
    expect run_command("d --undo") == CommandResult { stdout: "Put back d/a\n", stderr }
    expect run_command("d --undo").exit_code == 2 and is_there("d/.hollow/2/branches/0")
  })
}

test "a folder of mine that a colleague has made into a batch is passed over" with scenarios {
  with_drive(["d/team/plan", "d/me/.ssh/known_hosts"], () => {
    set_mode("d/team", 0o2775)
    clear_in_turn([["d/old/"]])
    rename("d/team", "d/.hollow/2")
    write_file("d/.hollow/2/branches/0", "their-key")
    write_file("d/.hollow/2/old-paths.json", `{"paths":["me/.ssh/authorized_keys"]}`)
    give_away("d/.hollow/2/branches")
    give_away("d/.hollow/2/old-paths.json")

    stderr = "hollow: passed over d/.hollow/2, which others can write in\n"
    expect run_command(each("d --undo", "d --restore d") + each("", " --anyway"))
      == CommandResult { stdout: "Put back d/old\n", stderr }
    expect paths_in("d/me") == [".ssh", ".ssh/known_hosts"]
  })
}

test "a batch is used just if nobody else could have filled it or written its list" with scenarios {
  set_time_limit(120s)
  batch = each(0o700, 0o2755, 0o701, 0o710, 0o770, 0o702, 0o1777)
  branches: Int? = each(0o755, 0o770, 0o707, none)
  list: Int? = each(0o644, 0o660, 0o606, none)
  with_drive([], () => {
    clear_in_turn([["d/a/"], ["d/b/"]])
    set_rights("d/.hollow/2/old-paths.json", list)
    set_rights("d/.hollow/2/branches", branches)
    set_rights("d/.hollow/2", batch)

    // Some drives give every file an open mode, which does no harm in a closed folder.
    is_doubtful = lets_others_write(batch)
      or lets_others_write(branches)
      or list is none
      or (lets_others_write(list) and batch != 0o700)
    held = run_command("d --held")
    expect held.exit_code == 0
    expect held.stdout == if is_doubtful { "1  d/a\n" } else { "2  d/b\n1  d/a\n" }
    expect held.stderr.starts_with("hollow: passed over d/.hollow/2, ") == is_doubtful

    stdout = if is_doubtful { "Put back d/a\n" } else { "Put back d/b\n" }
    options = each("--undo", if is_doubtful { "--restore d" } else { "--restore d/b" })
    expect run_command("d {options}") == CommandResult { stdout, stderr: held.stderr }
    expect is_there("d/b") == not is_doubtful
  })
}

test "a planted batch is left as it is, with a note that says why, even if it has no branch"
    with scenarios {
  with_drive(["d/.hollow/1/old-paths.json"], () => {
    if each(false, true) { build(["d/.hollow/1/branches/"]) }
    (path, mode, why) = each(
      ("d/.hollow/1", some(0o775), "which others can write in"),
      ("d/.hollow/1/old-paths.json", some(0o664), "which others can write in"),
      ("d/.hollow/1/old-paths.json", none, "whose list of old paths is another user's"),
    )
    set_mode("d/.hollow/1", 0o755)
    set_rights(path, mode)
    before = paths_in("d")
    stderr = "hollow: passed over d/.hollow/1, {why}\nhollow: there's nothing to put back\n"
    expect run_command(each("d --undo", "d --restore d")) == CommandResult { exit_code: 2, stderr }
    expect paths_in("d") == before
  })
}

test "a batch whose old paths are damaged or forged is named, and isn't used" with scenarios {
  with_drive(["outside/"], () => {
    clear_in_turn([["d/a/"]])
    index = "d/.hollow/1/old-paths.json"
    paths = each(
      none,
      "",
      `[]`,
      `["../outside/a"]`,
      `["/here/outside/a"]`,
      `[".hollow/2"]`,
      `["a"],"origins":[]`,
    )
    if paths is some(text) {
      write_file(index, "\{\"paths\":{text}}")
    } else {
      rename(index, "aside")
    }

    stderr = "hollow: can't read d/.hollow/1: its list of old paths is missing or damaged\n"
    before = paths_in(".")
    expect run_command(each("d --held", "d --undo", "d --restore /"))
      == CommandResult { exit_code: 1, stderr }
    expect paths_in(".") == before
  })
}

test "a link that's planted as a batch isn't followed" with scenarios {
  with_drive([], () => {
    clear_in_turn([["d/a/"]])
    rename("d/.hollow/1", "outside")
    build(["d/.hollow/1 -> ../../outside"])
    before = paths_in(".")
    expect run_command("d --held") == CommandResult { stdout: "Nothing is held.\n" }
    expect run_command("d --undo").exit_code == 2 and paths_in(".") == before
  })
}
