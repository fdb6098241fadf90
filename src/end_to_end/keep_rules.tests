// Folders that are spared for a marker, a keep or keep-with rule, or a mount.
import server/scenarios { CommandResult, main_host, run_command, write_file }
import ../main { listed, set_mode, spared, with_drive, with_withholding_drive }

test "a marker spares its folder's skeleton, and not the folders beside it" with scenarios {
  with_drive(["d/a/template/.keep", "d/a/template/docs/", "d/a/other/"], () => {
    expect listed("d") == ["d/a/other"]
    expect spared("d") == ["d/a/template: it has a keep marker"]
  })
}

test "a marker that's left in a filled folder hides nothing" with scenarios {
  with_drive(["d/a/.gitkeep", "d/a/b/file", "d/a/old/"], () => {
    expect listed("d") == ["d/a/old"]
    expect run_command("d --spared").stdout.ends_with("\nNothing was spared.\n")
  })
}

test "litter that can't be read doesn't cost a marked folder its skeleton" with scenarios {
  with_drive(["d/template/.keep", "d/template/Thumbs.db", "d/template/docs/"], () => {
    set_mode("d/template/Thumbs.db", 0)
    result = run_command("d -0 --anyway")
    expect result.exit_code == 1 and result.stdout == ""
    expect spared("d") == ["d/template: it has a keep marker"]
  })
}

test "a repository's empty folders are spared, wherever the survey starts" with scenarios {
  with_drive(["d/.git/HEAD", "d/.git/refs/tags/"], () => {
    expect listed(each("d", "d/.git", "d/.git/refs")).is_empty()
    expect spared("d") == ["d/.git: a keep rule covers it"]
  })
}

test "--spared names each marked or kept folder, even a cache" with scenarios {
  entries: List<Str> = [
    "d/template/.keep", "d/template/docs/.DS_Store",
    "d/code/.gitkeep", "d/code/main.c", "d/code/old/.DS_Store", "d/code/.svn/tmp/.DS_Store",
    "d/pics/@eaDir/.keep", "d/pics/@eaDir/a.jpg/small.jpg", "d/pics/misc/.DS_Store",
  ]
  with_drive(entries, () => {
    stdout = """
      clicks  litter  branch
           1       1  d/code/old
           1       1  d/pics/misc

      2 hollow branches among 11 folders, with 2 pointless clicks.

      Spared:
        d/code/.svn: a keep rule covers it
        d/pics/@eaDir: it has a keep marker
        d/template: it has a keep marker

      """
    expect run_command("d --spared") == CommandResult { stdout }
  })
}

test "a keep rule wins over a litter rule" with scenarios {
  with_drive(["d/a/KEEP", "d/b/inbox/", "d/c/file"], () => {
    write_file("rules", "litter *\nlitter */\nkeep keep\nkeep inbox/")
    expect listed("d --rules rules") == ["d/c"]
  })
}

test "a mailbox and a bare repository are known by what they hold" with scenarios {
  entries: List<Str> = [
    "d/Maildir/cur/a.pdf", "d/Maildir/new/.DS_Store", "d/Maildir/tmp/.DS_Store",
    "d/notes/a.pdf", "d/notes/new/.DS_Store", "d/notes/tmp/.DS_Store",
    "d/repo/HEAD", "d/repo/branches/.DS_Store", "d/repo/objects/pack/.DS_Store",
    "d/repo/refs/heads/.DS_Store",
  ]
  with_drive(entries, () => {
    stdout = """
      clicks  litter  branch
           1       1  d/notes/new
           1       1  d/notes/tmp

      2 hollow branches among 14 folders, with 2 pointless clicks.

      Spared:
        d/Maildir: a keep rule covers it
        d/repo: a keep rule covers it

      """
    expect run_command("d --spared") == CommandResult { stdout }
  })
}

test "a keep-with rule needs a match of the right kind for every pattern" with scenarios {
  entries: List<Str> = [
    "d/a/Inbox/.DS_Store", "d/a/night.job", "d/a/spare/.DS_Store",
    "d/b/inbox/.DS_Store", "d/b/x.job/.DS_Store",
    "d/c/day.job", "d/c/inbox", "d/c/out/.DS_Store",
  ]
  with_drive(entries, () => {
    write_file("my.rules", "litter .DS_Store\nkeep-with *.job inbox/\n")
    stdout = """
      clicks  litter  branch
           3       2  d/b
           1       1  d/c/out

      2 hollow branches among 9 folders, with 4 pointless clicks.

      Spared:
        d/a: a keep rule covers it

      """
    expect run_command("d --spared --rules my.rules") == CommandResult { stdout }
  })
}

test "a keep-with rule covers the surveyed folder, but none above it" with scenarios {
  with_drive(["d/cur/", "d/new/", "d/tmp/old/", "d/other/"], () => {
    expect listed("d").is_empty() and spared("d") == ["d: a keep rule covers it"]
    expect listed("d/tmp") == ["d/tmp/old"]
  })
}

test "a keep-with rule takes litter, a marker, a pipe or a link to a folder for a file"
    with scenarios {
  part = each("d/a/b/Thumbs.db", "d/a/b/.keep", "d/a/b/x.y|", "d/a/b/x.y -> in")
  with_drive([part, "d/a/b/in/", "d/a/b/out/", "d/a/c/"], () => {
    write_file("rules", "litter Thumbs.db\nkeep .keep\nkeep-with *.*  in/\t?n/")
    expect listed("d --rules rules") == ["d/a/c"]
    expect spared("d --rules rules") == ["d/a/b: a keep rule covers it"]
  })
}

test "a part that can't be read still counts for a keep-with rule" with scenarios {
  with_drive(["d/a/Thumbs.db", "d/a/in/", "d/a/out/", "d/b/HEAD/", "d/b/in/"], () => {
    write_file("rules", "litter Thumbs.db\nkeep-with Thumbs.db in/\nkeep-with HEAD in/")
    set_mode(each("d/a/Thumbs.db", "d/a/in"), 0)
    set_mode("d/b/HEAD", 0)  // It's still known to be a folder.
    result = run_command("d -0 --anyway --rules rules")
    expect result.exit_code == 1 and result.stdout == "d/b/in\0"
  })
}

test "a folder that can't be looked up still counts for a keep-with rule" with scenarios {
  withheld = "d/mail/cur{each("?", "??")}/"
  with_withholding_drive([withheld, "d/mail/new/", "d/mail/tmp/", "d/old/"], () => {
    result = run_command("d -0 --anyway")
    expect result.exit_code == 1 and result.stdout == "d/old\0"
  })
}

test "a mount point is spared, and surveyed" with scenarios {
  with_drive(["d/media/usb/old/"], () => {
    main_host().edit_disk(disk => disk.mount("d/media/usb"))
    expect listed("d") == ["d/media/usb/old"]
    expect spared("d") == ["d/media/usb: it's a mount point"]
  })
}
