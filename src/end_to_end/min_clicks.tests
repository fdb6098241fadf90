// Leaving out the small branches with --min-clicks.
import server/scenarios { CommandResult, run_command }
import ../main { clear_in_turn, listed, paths_in, spared, with_drive }

fn expect_min_clicks_refused(arguments: Str) {
  before = paths_in("d")
  result = run_command(arguments)
  expect result.exit_code == 2 and result.stdout == "" and paths_in("d") == before
  expect result.stderr.lines()[0].contains("--min-clicks")
}

test "--min-clicks leaves the small branches out of the table, the paths and a clearing"
    with scenarios {
  entries: List<Str> = [
    "d/work/a.pdf", "d/old/2009/.DS_Store", "d/old/misc/Thumbs.db", "d/work/drafts/first/.DS_Store",
    "d/temp/.DS_Store", "d/work/@eaDir/a.pdf/small/thumb.jpg", "d/inbox/.keep",
  ]
  with_drive(entries, () => {
    two = """
      clicks  litter  branch
           3       2  d/old
           2       1  d/work/drafts

      2 hollow branches among 12 folders, with 5 pointless clicks.
      Left out 2 smaller branches.

      """
    expect run_command("d --min-clicks 2") == CommandResult { stdout: two }

    all = """
      clicks  litter  branch
           3       2  d/old
           2       1  d/work/drafts
           1       1  d/temp
           1       1  d/work/@eaDir

      4 hollow branches among 12 folders, with 7 pointless clicks.

      """
    expect run_command("d --min-clicks 1") == CommandResult { stdout: all }

    no_rows = """
      No hollow branches among 12 folders.
      Left out 4 smaller branches.

      Spared:
        d/inbox: it has a keep marker

      """
    expect run_command("d --min-clicks 4 --spared") == CommandResult { stdout: no_rows }
    expect run_command("d -0 --min-clicks 2") == CommandResult { stdout: "d/old\0d/work/drafts\0" }
    expect_min_clicks_refused("d --clear --min-clicks 0")

    cleared = """
      clicks  litter  branch
           3       2  d/old

      1 hollow branch among 12 folders, with 3 pointless clicks.
      Left out 3 smaller branches.
      Cleared 1 branch into batch 1.

      """
    expect run_command("d --clear --min-clicks 3") == CommandResult { stdout: cleared }
    expect_min_clicks_refused("d --undo --min-clicks 2")

    rest = """
      clicks  litter  branch
           2       1  d/work/drafts
           1       1  d/temp
           1       1  d/work/@eaDir

      3 hollow branches among 10 folders, with 4 pointless clicks.

      """
    expect run_command("d") == CommandResult { stdout: rest }
  })
}

test "if every branch is left out, there's no batch" with scenarios {
  with_drive(["d/a/b/"], () => {
    stdout = "No hollow branches among 3 folders.\nLeft out 1 smaller branch.\n"
    expect run_command("d --clear --min-clicks {each(3, 1_000_000)}") == CommandResult { stdout }
    expect paths_in("d") == ["a", "a/b"]
  })
}

test "a link in a branch that's left out survives, so what it needs isn't cleared" with scenarios {
  link = each("d/small/._link -> ../maze/goal", "d/small/@eaDir/link -> ../../maze/goal")
  with_drive(["d/maze/goal/", "d/maze/rest/a/b/", "d/small/@eaDir/", link], () => {
    expect listed("d") == ["d/maze", "d/small"]
    ranking = """
      clicks  litter  branch
           3       0  d/maze/rest

      1 hollow branch among 8 folders, with 3 pointless clicks.
      Left out 2 smaller branches.

      """
    expect spared("d --min-clicks 3") == ["d/maze: the link {link.cut(' ').0} needs it"]
    expect run_command("d -0 --min-clicks 3") == CommandResult { stdout: "d/maze/rest\0" }
    expect run_command("d --clear --min-clicks 3")
      == CommandResult { stdout: "{ranking}Cleared 1 branch into batch 1.\n" }
    expect paths_in("d/maze") == ["goal"]
  })
}

test "a small folder that's spared for a reason of its own isn't counted as left out"
    with scenarios {
  with_drive(["d/link -> scans", "d/scans/", "d/temp/"], () => {
    expect run_command("d --min-clicks 2").stdout.ends_with("\nLeft out 1 smaller branch.\n")
    expect spared("d --min-clicks 2") == ["d/scans: the link d/link needs it"]
  })
}

test "--min-clicks takes only a whole number from 1 to 1000000" with scenarios {
  with_drive(["d/a/b/"], () => {
    value =
      each("", "0", "-1", "1000001", "99999999999999999999", "1.5", "2.0", "1e3", "0x2", "two")
    expect_min_clicks_refused(each("d", "d --clear") + " --min-clicks" + each(" ", "=") + value)
  })
}

test "--min-clicks is refused with --held, --undo and --restore, even if it's 1" with scenarios {
  with_drive([], () => {
    clear_in_turn([["d/a/b/"]])
    mode = each("--held", "--undo", "--restore d")
    expect_min_clicks_refused("d {mode} --min-clicks {each(1, 2)}")
  })
}
