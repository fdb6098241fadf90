// Folders that are spared as members of a series. src/series.tests has the forms of their names.
import server/scenarios { CommandResult, run_command, write_file }
import ../main { listed, set_mode, spared, with_drive }

test "next year's folder is spared with its months" with scenarios {
  with_drive(["d/2026/12/bill.pdf", "d/2027/01/", "d/2027/02/.DS_Store", "d/drafts/1/"], () => {
    expect listed("d") == ["d/drafts"]
    expect spared("d") == ["d/2027: it belongs to a series that's in use"]
  })
}

test "litter that can't be read doesn't cost next year's folder its months" with scenarios {
  with_drive(["d/2026/12/bill.pdf", "d/2027/01/", "d/2027/Thumbs.db"], () => {
    set_mode("d/2027/Thumbs.db", 0)
    result = run_command("d -0 --anyway")
    expect result.exit_code == 1 and result.stdout == ""
    expect spared("d") == ["d/2027: it belongs to a series that's in use"]
  })
}

test "a later month that can't be read doesn't get next month listed" with scenarios {
  with_drive(["d/Jan/bill.pdf", "d/Feb/", "d/Mar/", "d/Apr/", "d/May/", "d/Jun/"], () => {
    set_mode("d/Apr", 0)
    result = run_command("d -0 --anyway")
    expect result.exit_code == 1 and result.stdout == "d/Jun\0d/Mar\0"
  })
}

test "next month's folder is spared in full-width digits too" with scenarios {
  with_drive(["d/１月/a.pdf", "d/２月/a.pdf", "d/３月/a.pdf", "d/４月/.DS_Store"], () => {
    stdout = """
      No hollow branches among 5 folders.

      Spared:
        d/４月: it belongs to a series that's in use

      """
    expect run_command("d --spared") == CommandResult { stdout }
  })
}

test "digits of two scripts make one series, and other numerals don't" with scenarios {
  entries: List<Str> = [
    "d/９月/a.pdf", "d/三月/a.pdf", "d/10月/.DS_Store", "d/11月/.DS_Store", "d/１２月/.DS_Store",
    "d/四月/.DS_Store",
  ]
  with_drive(entries, () => {
    stdout = """
      clicks  litter  branch
           1       1  d/11月
           1       1  d/四月
           1       1  d/１２月

      3 hollow branches among 7 folders, with 3 pointless clicks.

      Spared:
        d/10月: it belongs to a series that's in use

      """
    expect run_command("d --spared") == CommandResult { stdout }
  })
}

test "a year may be in any script" with scenarios {
  entries: List<Str> = [
    "d/12-31-٢٠٢٦/a.pdf", "d/01-31-٢٠٢٧/.DS_Store", "d/02-01-2027/.DS_Store",
    "d/03-01-２０２７/.DS_Store",
  ]
  with_drive(entries, () => {
    stdout = """
      clicks  litter  branch
           1       1  d/03-01-２０２７

      1 hollow branch among 5 folders, with 1 pointless click.

      Spared:
        d/01-31-٢٠٢٧: it belongs to a series that's in use
        d/02-01-2027: it belongs to a series that's in use

      """
    expect run_command("d --spared") == CommandResult { stdout }
  })
}

test "the user's own words make a series" with scenarios {
  with_drive(["d/Januar/bill.pdf", "d/Februar/"], () => {
    write_file("german", "series Januar Februar")
    expect listed("d") == ["d/Februar"]
    expect listed("d --rules german").is_empty()
  })
}

test "a young series in the user's own words spares only its next member" with scenarios {
  entries: List<Str> = [
    "d/Januar/a.pdf", "d/Februar/a.tmp", "d/März/a.tmp", "d/April/a.tmp", "d/old/.DS_Store",
  ]
  with_drive(entries, () => {
    write_file("my.rules", "litter *.tmp\nseries Januar Februar März April\n")
    stdout = """
      clicks  litter  branch
           1       1  d/April
           1       1  d/März

      2 hollow branches among 6 folders, with 2 pointless clicks.

      Spared:
        d/Februar: it belongs to a series that's in use

      """
    expect run_command("d --spared --rules my.rules") == CommandResult { stdout }
  })
}
