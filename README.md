# hollow

Finds the largest branches of a folder tree that hold only more folders and desktop litter, and
ranks them by the pointless clicks that they offer. It runs on Linux, and only reads.

    stet build -o out/hollow

With out/ on your PATH:

    $ mkdir -p drive/old/{photos/2009,misc} drive/bills/{2026-12,2027-01} drive/{inbox,scans,temp}
    $ touch drive/old/photos/Thumbs.db drive/bills/2026-12/gas.pdf drive/inbox/.keep
    $ ln -s scans drive/latest
    $ hollow drive --spared
    clicks  litter  branch
         4       1  drive/old
         1       0  drive/temp

    2 hollow branches among 11 folders, with 5 pointless clicks.

    Spared:
      drive/bills/2027-01: it belongs to a series that's in use
      drive/inbox: it has a keep marker
      drive/scans: the link drive/latest needs it

A branch offers one click for each of its folders, and a whole thumbnail cache counts as one.
`litter` counts its files. For other programs, `-0` prints only the paths, each ended by a zero byte.

It exits with 0 after a complete survey, whatever it found, and with 2 if it couldn't make or print
one. It exits with 1 if some part couldn't be read or some link couldn't be followed, and names each
on standard error. The listed branches are still hollow then, but a link that it couldn't see or
follow might need one. A pipe ignores the exit code, so `-0` then holds back the paths and says so,
unless you add `--anyway`.

## What's spared
- A folder with a keep marker, such as `.keep`, or that a keep rule names, such as `.git`.
- A folder that directly holds all that a `keep-with` rule lists, such as a Maildir, with its
  `cur/`, `new/` and `tmp/`, or a bare repository, with its `HEAD`, `objects/` and `refs/`.
- Every folder that a surviving symbolic link leads into or passes through.
- The empty members of a series of sibling folders, such as `2027-01`, `Week 9`, `3rd Quarter` or
  `March`, if at least half of the series is filled. If less is, only the next member after the last
  filled one, by each of two orders: the usual one, and one that reads a name from right to left, as
  `31-01-2027` and `Dec-26` need. Where one listed word is all that counts, the order goes round, so
  if nothing follows a filled `Dec`, the earliest empty month is spared. A member that can't be read
  may be empty or filled, so both are allowed for.
- A mount point, and anything with a part that can't be read.

## Limits
- A young series, which is one that's less than half filled, spares only its next member by each
  order. With only `Jan` filled, `Mar` to `Dec` are listed.
- Both orders get some dates wrong, and then even the next member of a young series can be listed:
  - the month, the day and a two-digit year, once the series spans two years, as in `12-31-26`
  - the day first, with a time or a weekday after the date, as in `31-01-2027 0900`
  - digits that run together and don't begin with the year, as in `31012027`
  - no year, across New Year, as in `31 Dec`, `12` or `Week 52`, since numbers never go round.
- Anything that's saved in a thumbnail cache, such as `@eaDir`, is litter, even a document. Only a
  keep rule or marker saves it.
- Little above the surveyed folder counts: just a folder's name that a keep rule matches. Markers,
  series, links and `keep-with` rules aren't looked for there, so survey a whole mailbox or
  repository, and not a folder inside one.

## Your own rules
Litter, keep rules and the words of a series come from [one list](src/default.rules). To edit it:

    mkdir -p ~/.config/hollow
    hollow --default-rules > ~/.config/hollow/rules
    echo 'litter *.tmp' >> ~/.config/hollow/rules

`$XDG_CONFIG_HOME` stands in for ~/.config if it's set, and `--rules FILE` picks a list for one run.
Your list replaces the built-in one, so it gets the `keep-with` rules only if you copy them in.

## What's proved and what's tested
These are proved of the files that the walk takes note of, for any list of rules (`examine` and
`main` in src/main.stet):
- Each entry in a listed branch is a folder, or a file or a link that a litter rule covers. None is
  a keep marker or a folder that a keep rule names.
- If the entries that the walk met in a folder match a `keep-with` rule, that folder isn't listed,
  nor is any folder below or above it.
- No folder in a listed branch holds an entry that the walk failed to read.
- After a survey, in any format, the exit code is 0 only if there was no problem to report. Each
  entry that failed to be read, and each link that failed to be followed, is such a problem.
- If there was a problem, `-0` prints nothing on standard output without `--anyway` (`run`).
- A folder is noted as having content or a marker only if the walk met one in it (src/survey.stet).

These are proved given the notes about each folder, and the folders that each link was found to need
(`find` in src/branches.stet, in the terms of src/causes.stet):
- No listed branch has content, an unreadable part, a keep marker, a folder that a keep or
  `keep-with` rule covers or a mount point, at any depth.
- No folder is listed that's spared whole, or that's inside one. That's a folder that such a rule
  covers, one with a marker and no content, or an empty member of a series as described above.
- A member of a series that's spared without the second order and going round is still spared with
  them (src/series.stet).
- No link outside the listed branches needs any folder inside one.
- Every other folder is in a listed branch, unless it's the top or lies above one that has to stay.
  So litter links that only need each other's folders spare nothing.
- No branch lies inside another or is listed twice.
- A branch's clicks are the number of its folders, without those inside a cache. The most clicks
  come first, and ties are in the order of the walk.

The proofs stop at these jobs, which are only tested:
- Walking the disk and passing on every entry, knowing which folder holds it, and noticing mount
  points, changes during the walk and a top that's inside a kept folder.
- Reading the rules, and whether a pattern matches a name. Each built-in rule has a test.
- Reading a series' shape and a member's place in each order from a folder's name, and whether it
  goes round.
- Finding the links, and the folders that each one needs.
- Counting litter, choosing the reason that `--spared` gives, and printing paths and warnings.

Generated drives are compared with slow models, on a simulated disk (src/model.tests) and a real one
(test/kernel.py). Both then remove the listed branches and see that no link breaks, and the second
that only litter is lost. Unreadable parts, mounts, changes during the walk and disks that ignore
case are tested only on the simulated disk, and devices only by their kind.

The compiler checks that the program only reads files and runs no other program.
