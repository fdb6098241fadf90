// Folders that are spared because a link needs them.
import server/scenarios { CommandResult, main_host, run_command, write_file }
import ../main { listed, set_mode, spared, with_drive }

test "a link spares the folder that it leads into, by any route" with scenarios {
  target = each(
    "../old",
    "/here/d//old/",
    "/../here/d/old",
    "../../d/old",
    "../old/Thumbs.db",
    "../old/not-yet.log",
    "../old/../work/file",
    "../../outside/back",
    "../../outside/back/../work",
  )
  link = "d/work/link -> {target}"
  entries: List<Str> = [
    "d/old/Thumbs.db",
    "d/other/",
    "d/work/file",
    "outside/back -> ../d/old",
    link,
  ]
  with_drive(entries, () => {
    expect listed("d") == ["d/other"]
    expect spared("d") == ["d/old: the link d/work/link needs it"]
  })
}

test "a link is content even if it dangles or loops" with scenarios {
  with_drive(["d/a/link -> gone/../../c", "d/b/x -> y", "d/b/y -> x", "d/c/"], () => {
    expect listed("d") == ["d/c"]
  })
}

test "a link that's litter counts only if it would survive" with scenarios {
  with_drive(["d/a/.thumbnails/link -> ../../b", "d/b/", "d/c/Thumbs.db -> ../e", "d/e/"], () => {
    expect listed("d") == ["d/a", "d/b", "d/c", "d/e"]
    write_file("d/c/file", "")
    expect listed("d") == ["d/a", "d/b"]
  })
}

test "a link may spell a folder in another case, where the disk allows that" with scenarios {
  with_drive(["d/Old/Inner/", "d/link -> old/INNER"], () => {
    expect listed("d") == ["d/Old"]
    main_host().edit_disk(disk => disk.ignores_case = true)
    expect listed("d").is_empty()
  })
}

test "a link ends at a file, and spares nothing after it" with scenarios {
  with_drive(["d/a/", "d/file", "d/link -> file/../a"], () => { expect listed("d") == ["d/a"] })
}

test "a link is followed through a folder that can be entered but not listed" with scenarios {
  with_drive(["d/a/", "d/hidden/on -> ../a", "d/link -> hidden/on"], () => {
    set_mode("d/hidden", 0o111)
    expect run_command("d") == CommandResult {
      exit_code: 1,
      stdout: "No hollow branches among 3 folders.\n",
      stderr: "hollow: can't read d/hidden: access is denied\n",
    }
  })
}

test "a link that can't be followed to its end is reported, and spares what it passed"
    with scenarios {
  with_drive(["d/a/", "locked/x/", "d/link -> a/../../locked/x"], () => {
    set_mode("locked", 0)
    expect run_command("d") == CommandResult {
      exit_code: 1,
      stdout: "No hollow branches among 2 folders.\n",
      stderr: "hollow: can't follow d/link: access is denied\n",
    }
  })
}

test "a link that can't be followed doesn't stop the later ones" with scenarios {
  with_drive(["d/a/", "locked/x/", "d/first -> ../locked/x", "d/second -> a"], () => {
    set_mode("locked", 0)
    expect run_command("d -0 --anyway")
      == CommandResult { exit_code: 1, stderr: "hollow: can't follow d/first: access is denied\n" }
  })
}
