// What counts as litter, and how the hollow branches are ranked and printed.
import server/scenarios { CommandResult, run_command, start_command, write_file }
import ../main { build, listed, paths_in, rename, set_mode, spared, with_drive }

test "hollow branches are ranked, and an empty file is content" with scenarios {
  with_drive(
    ["d/a/", "d/old/x/y/", "d/old/z/Thumbs.db", "d/work/empty.txt", "d/work/misc/"],
    () => {
      stdout = """
        clicks  litter  branch
             4       1  d/old
             1       0  d/a
             1       0  d/work/misc

        3 hollow branches among 8 folders, with 6 pointless clicks.

        """
      expect run_command(each("d", "d/")) == CommandResult { stdout }
    },
  )
}

test "litter is known in any case, and ties are in byte order" with scenarios {
  entries: List<Str> = [
    "d/Zoo/.DS_Store", "d/apple/._note", "d/blank/empty.txt", "d/deep/a/b/Thumbs.db",
    "d/deep/a/DESKTOP.INI",
  ]
  with_drive(entries, () => {
    for path in ["d/apple/._note", "d/deep/a/b/Thumbs.db", "d/deep/a/DESKTOP.INI"] {
      write_file(path, "bytes")
    }

    stdout = """
      clicks  litter  branch
           3       2  d/deep
           1       1  d/Zoo
           1       1  d/apple

      3 hollow branches among 7 folders, with 5 pointless clicks.

      """
    expect run_command("d/") == CommandResult { stdout }
  })
}

test "all that's in a cache is litter, and it's one click" with scenarios {
  with_drive(["d/trip/@eaDir/a.jpg/small.jpg", "d/trip/@eaDir/b.jpg/small.jpg"], () => {
    expect run_command("d").stdout.lines()[1] == "     2       2  d/trip"
  })
}

test "a pipe is content, even with a litter name or inside a cache" with scenarios {
  pipe = each("d/a/Thumbs.db|", "d/a/@eaDir/pipe|", "d/a/@eaDir/b/Thumbs.db|")
  with_drive([pipe, "d/c/"], () => { expect listed("d") == ["d/c"] })
}

test "a folder with a litter file's name, or a file with a cache's, hides no content"
    with scenarios {
  file = each("d/a/Thumbs.db/file", "d/a/@eaDir", "d/a/.git", "d/a/.keep/file")
  with_drive([file, "d/a/b/"], () => { expect listed("d") == ["d/a/b"] })
}

test "a resource fork in .AppleDouble is content, unless the user's list says otherwise"
    with scenarios {
  entries: List<Str> = [
    "d/Fonts/Garamond", "d/Fonts/.AppleDouble/Garamond", "d/Fonts/.AppleDouble/.Parent",
    "d/old/.DS_Store", "d/old/.AppleDouble/.Parent", "d/old/.AppleDouble/.DS_Store",
    "d/gone/.AppleDouble/Letter",
  ]
  with_drive(entries, () => {
    write_file("my.rules", "litter .DS_Store\nlitter .AppleDouble/\n")
    built_in = """
      clicks  litter  branch
           2       3  d/old

      1 hollow branch among 7 folders, with 2 pointless clicks.
      Cleared 1 branch into batch 1.

      """
    expect run_command("d --clear") == CommandResult { stdout: built_in }

    refused = run_command("d --held --anyway")
    expect refused.exit_code == 2 and refused.stdout == "" and refused.stderr.contains("--anyway")
    expect run_command("d/Fonts/.. --undo") == CommandResult { stdout: "Put back d/Fonts/../old\n" }

    own = """
      clicks  litter  branch
           2       1  d/gone
           2       3  d/old
           1       2  d/Fonts/.AppleDouble

      3 hollow branches among 7 folders, with 5 pointless clicks.
      Cleared 3 branches into batch 1.

      """
    expect run_command("d --clear --rules my.rules") == CommandResult { stdout: own }
    expect run_command("d --restore d/Fonts --anyway")
      == CommandResult { stdout: "Put back d/Fonts/.AppleDouble\n" }
  })
}

test "whatever is in an .AppleDouble is judged as it would be in any other folder" with scenarios {
  below = each("", "sub/", "@eaDir/")
  entry = each("", "Garamond", ".Parent", ".DS_Store", "._a", ".keep", "link -> gone", "pipe|")
  with_drive([], () => {
    build(["d/a/{each(".AppleDouble", ".appledouble")}/{below}{entry}"])
    before = run_command("d --spared")
    name = paths_in("d/a")[0]
    rename("d/a/{name}", "d/a/plain")
    expect run_command("d --spared")
      == CommandResult { ..before, stdout: before.stdout.replace(name, "plain") }
  })
}

test "--null prints the exact paths in rank, and nothing else" with scenarios {
  with_drive(["d/a\nb/", "d/c/e/"], () => {
    expect run_command("d -0") == CommandResult { stdout: "d/c\0d/a\nb\0" }
    expect run_command("d/c/e -0") == CommandResult {}
    expect run_command("d -0 --spared").exit_code == 2
  })
}

// A script that's given "d/work" for "d/work " would remove the wrong folder.
test "spaces around a name count, in what's matched and in what's printed" with scenarios {
  with_drive(["d/work/Thumbs.db ", "d/work /", "d/ work/"], () => {
    expect run_command("d -0") == CommandResult { stdout: "d/ work\0d/work \0" }
  })
}

test "the table escapes a backslash and a tab, but not an accent" with scenarios {
  with_drive(["d/a\\b/.DS_Store", "d/tab\there/.DS_Store", "d/Café/.DS_Store"], () => {
    stdout = """
      clicks  litter  branch
           1       1  d/Café
           1       1  d/a\\x5cb
           1       1  d/tab\\x09here

      3 hollow branches among 4 folders, with 3 pointless clicks.

      Nothing was spared.

      """
    expect run_command("d --spared") == CommandResult { stdout }
  })
}

test "a name can't forge a line of the spared folders, or of the warnings" with scenarios {
  with_drive(["d/a\nb/", "d/x\ny -> a\nb", "d/c\nd/"], () => {
    set_mode("d/c\nd", 0)
    expect spared("d") == [`d/a\x0ab: the link d/x\x0ay needs it`]
    expect run_command("d").stderr.lines() == [`hollow: can't read d/c\u{a}d: access is denied`]
  })
}

test "a reader that goes away ends the tool with 141" with scenarios {
  with_drive(["d/a/"], () => {
    process = start_command("d")
    process.close_output()
    expect process.wait_for_exit(1m) == 141
  })
}
