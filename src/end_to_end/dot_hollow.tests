// How a survey treats a folder named .hollow.
import server/scenarios { CommandResult, run_command, write_file }
import ../main { listed, set_mode, spared, with_drive }

test "any .hollow is kept and counts as one folder, whatever the rules say" with scenarios {
  with_drive(["d/.hollow/1/a/", "d/a/.hollow/1/a/", "d/a/b/", "d/c/.Hollow/"], () => {
    write_file("rules", each("", "litter */\nlitter *"))
    expect listed("d --rules rules").sorted() == ["d/a/b", "d/c"]
    expect run_command("d").stdout.contains(" among 7 folders")
    expect spared("d --rules rules")
      == ["d/.hollow: a keep rule covers it", "d/a/.hollow: a keep rule covers it"]
  })
}

test "nothing in a .hollow is content, or spares anything" with scenarios {
  with_drive(["d/1/.hollow/file", "d/1/.hollow/link -> ../../a", "d/2/", "d/a/"], () => {
    expect listed("d") == ["d/2", "d/a"]
  })
}

test "nothing in a .hollow makes a survey incomplete" with scenarios {
  with_drive(["d/.hollow/1/a/", "d/a/", "d/link -> .hollow/1/a"], () => {
    set_mode(each("d/.hollow", "d/.hollow/1"), 0)
    expect listed("d") == ["d/a"]
  })
}

test "a survey that starts at or in a .hollow looks no further" with scenarios {
  with_drive(["d/.hollow/1/a/"], () => {
    set_mode("d/.hollow/1/a", 0)
    expect run_command(each("d/.hollow", "d/.hollow/1"))
      == CommandResult { stdout: "No hollow branches among 1 folder.\n" }
  })
}

test "a link that leads through a .hollow and out again still spares its folder" with scenarios {
  link = "d/link -> " + each(".hollow/../a", ".hollow/1/../../a", ".hollow/1/back")
  with_drive(["d/.hollow/1/back -> ../../a", "d/a/", "d/b/", link], () => {
    expect listed("d") == ["d/b"]
  })
}
