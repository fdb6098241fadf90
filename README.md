# hollow

Finds the largest branches of a folder tree that hold only more folders and desktop litter, and
ranks them by the pointless clicks that they offer. It can clear them, and put them back on request.
It runs on Linux, and only reads unless you say `--clear`, `--undo` or `--restore`.

    stet build -o out/hollow

With out/ on your PATH:

    $ mkdir -p drive/old/{photos/2009,misc} drive/bills/{2026-12,2027-01} drive/{inbox,scans,temp}
    $ touch drive/old/photos/Thumbs.db drive/bills/2026-12/gas.pdf drive/inbox/.keep
    $ ln -s scans drive/latest
    $ hollow drive --spared
    clicks  litter  branch
         4       1  drive/old
         1       0  drive/temp

    2 hollow branches among 11 folders, with 5 pointless clicks.

    Spared:
      drive/bills/2027-01: it belongs to a series that's in use
      drive/inbox: it has a keep marker
      drive/scans: the link drive/latest needs it

A branch offers one click for each of its folders, and a whole thumbnail cache counts as one.
`litter` counts its files. For other programs, `-0` prints only the paths, each ended by a zero byte.

To deal with the mazes first, `--min-clicks N` leaves out each branch that offers fewer than N
clicks. It isn't in the table, `-0` doesn't print it, and `--clear` doesn't move it. N is from 1 to
1000000, and the option can't be used with `--held`, `--undo` or `--restore`.

    $ hollow drive --min-clicks 2
    clicks  litter  branch
         4       1  drive/old

    1 hollow branch among 11 folders, with 4 pointless clicks.
    Left out 1 smaller branch.

It exits with 0 after a complete survey, whatever it found, and with 2 if it couldn't make or print
one. It exits with 1 if some part couldn't be read or some link couldn't be followed, and names each
on standard error. The listed branches are still hollow then, but a link that it couldn't see or
follow might need one. A pipe ignores the exit code, so `-0` then holds back the paths and says so,
unless you add `--anyway`.

## Clearing, and putting back
`--clear` moves each listed branch whole into a new batch, FOLDER/.hollow/N, which only you can look
into. Nothing is deleted until you delete the batch. With the drive from above:

    $ hollow drive --clear
    clicks  litter  branch
         4       1  drive/old
         1       0  drive/temp

    2 hollow branches among 11 folders, with 5 pointless clicks.
    Cleared 2 branches into batch 1.
    $ hollow drive --held
    1  drive/old
    1  drive/temp
    $ hollow drive --restore drive/old/photos
    Put back drive/old
    $ hollow drive --undo
    Put back drive/temp
    $ hollow drive --clear | tail -n 1
    Cleared 2 branches into batch 1.
    $ rm -r drive/.hollow/1  # This makes it final.
    $ hollow drive --held
    Nothing is held.

- **`--clear`** looks at each branch again just before and just after it moves. One that has gained
  anything but folders and litter, can't be read or can't be moved without copying is left, and so
  is any branch that its links need. Each is named on standard error, and the exit code is 1. After
  an incomplete survey it exits with 1, and moves nothing unless you add `--anyway`.
- **`--undo`** puts back your newest batch, and **`--restore PATH`** each branch that was at PATH,
  below it or around it. A branch stays held if anything is at its old path, or if the folder that
  held it is gone or is now a link, and the exit code is then 1. With nothing to put back it's 2.

A run can be killed at any moment, and each branch is then in its place or held. In a batch,
old-paths.json lists the old paths, and branches/0 is the first of those branches.

### Late changes that a clearing can't see
- **A save through something that was already open.** A program that has a folder or a litter file
  of a branch open, or is working in it, can still write there after the last look. What it saves is
  in the batch and comes back with the branch, but is lost if you delete the batch. So is a file
  that arrives just as its branch moves, if the run is killed before it can put the branch back.
- **A new reason outside the branch.** After the survey, it doesn't see a link that's made or
  changed elsewhere, a marker or a `keep-with` match in a folder above, or a series that has filled
  up. It follows new links only in the branches that it leaves, as far as it can read them.
- **A folder that's moved out of FOLDER while it's open,** such as .hollow during a clearing. The
  branches go where that folder went.
- **On NFS, an empty folder that appears at an old path just as its branch returns.** That drive
  can't check and rename in one step, so the branch replaces it.

## What's spared
- Any folder named `.hollow`, whatever your rules say. It counts as one folder, and isn't surveyed.
- A folder with a keep marker, such as `.keep`, or that a keep rule names, such as `.git`.
- A folder that directly holds all that a `keep-with` rule lists, such as a Maildir, with its
  `cur/`, `new/` and `tmp/`, or a bare repository, with its `HEAD`, `objects/` and `refs/`.
- Every folder that a surviving symbolic link leads into or passes through. A link in a branch that
  `--min-clicks` leaves out survives too, so then only the other parts of a large branch that it
  needs can be listed.
- The empty members of a series of sibling folders, such as `2027-01`, `Week 9`, `3rd Quarter` or
  `March`, if at least half of the series is filled. If less is, only the next member after the last
  filled one, by each of two orders: the usual one, and one that reads a name from right to left, as
  `31-01-2027` and `Dec-26` need. Where one listed word is all that counts, the order goes round, so
  if nothing follows a filled `Dec`, the earliest empty month is spared. A member that can't be read
  may be empty or filled, so both are allowed for.
- A mount point, and anything with a part that can't be read.

## Limits
- A young series, which is one that's less than half filled, spares only its next member by each
  order. With only `Jan` filled, `Mar` to `Dec` are listed.
- Both orders get some dates wrong, and then even the next member of a young series can be listed:
  - the month, the day and a two-digit year, once the series spans two years, as in `12-31-26`
  - the day first, with a time or a weekday after the date, as in `31-01-2027 0900`
  - digits that run together and don't begin with the year, as in `31012027`
  - no year, across New Year, as in `31 Dec`, `12` or `Week 52`, since numbers never go round.
- Anything that's saved in a thumbnail cache, such as `@eaDir`, is litter, even a document. Only a
  keep rule or marker saves it.
- Little above the surveyed folder counts: just a folder's name that a keep rule matches. Markers,
  series, links and `keep-with` rules aren't looked for there, so survey a whole mailbox or
  repository, and not a folder inside one.
- A branch on another disk than FOLDER's can't be cleared from there, so clear that disk's own
  folder. A drive that can't keep a folder private, such as exFAT or many SMB mounts, can't be
  cleared: `--clear` moves nothing, and exits with 2. If it's a network share, run hollow on the
  file server itself.

## Your own rules
Litter, keep rules and the words of a series come from [one list](src/default.rules). To edit it:

    mkdir -p ~/.config/hollow
    hollow --default-rules > ~/.config/hollow/rules
    echo 'litter *.tmp' >> ~/.config/hollow/rules

`$XDG_CONFIG_HOME` stands in for ~/.config if it's set, and `--rules FILE` picks a list for one run.
Your list replaces the built-in one, so it gets the `keep-with` rules only if you copy them in.

## What's proved and what's tested
These are proved of the files that the walk takes note of, for any list of rules (`examine` and
`main` in src/main.stet):
- Each entry in a listed branch is a folder, or a file or a link that a litter rule covers. None is
  a keep marker, a `.hollow` or a folder that a keep rule names.
- If the entries that the walk met in a folder match a `keep-with` rule, that folder isn't listed,
  nor is any folder below or above it.
- No folder in a listed branch holds an entry that the walk failed to read.
- After a survey, in any format, the exit code is 0 only if there was no problem to report. Each
  entry that failed to be read, and each link that failed to be followed, is such a problem.
- If there was a problem, `-0` prints nothing on standard output without `--anyway` (`run`).
- The table, `-0` and a clearing are never given a branch with fewer clicks than `--min-clicks`. The
  survey uses just that minimum, or 1 without the option (`run`).
- A folder is noted as having content or a marker only if the walk met one in it (src/survey.stet).

These are proved given the notes about each folder, and the folders that each link was found to need
(`find` in src/branches.stet, in the terms of src/causes.stet):
- No listed branch has content, an unreadable part, a keep marker, a folder that a keep or
  `keep-with` rule covers or a mount point, at any depth.
- No folder is listed that's spared whole, or that's inside one. That's a folder that such a rule
  covers, one with a marker and no content, or an empty member of a series as described above.
- A member of a series that's spared without the second order and going round is still spared with
  them (src/series.stet).
- No link outside the listed branches needs any folder inside one, even if it's in a branch that's
  left out.
- Every other folder is in a listed branch, unless it's the top, lies above one that has to stay, or
  is in a branch with too few clicks. So litter links that only need each other's folders spare
  nothing, unless one of them is left out.
- A folder that's in a listed branch with `--min-clicks` is in one without it too, and a minimum of
  1 leaves nothing out.
- No branch lies inside another or is listed twice.
- A branch's clicks are the number of its folders, without those inside a cache. The most clicks
  come first, and ties are in the order of the walk.

These are proved of the calls that the program makes (src/main.stet, src/clearing.stet and
src/holding.stet):
- Without `--clear`, `--undo` or `--restore`, it only reads files.
- It opens only FOLDER for changes, and makes each through an open folder, which follows no link.
- It renames only in the way that replaces nothing, and writes only to a file that it has just made.
  It removes only empty folders, and an old-paths.json whose branches/ it has just found to be gone.
- A clearing is given just the branches that its own survey listed, and after an incomplete survey
  only with `--anyway`.
- No branch moves before its batch's list of paths is saved and synced, or before a last look at it
  has passed. Each move that succeeds is followed by another look.

The proofs stop at these jobs, which are only tested:
- Walking the disk and passing on every entry, knowing which folder holds it, and noticing mount
  points, changes during the walk and a top that's inside a kept folder.
- Reading the rules, and whether a pattern matches a name. Each built-in rule has a test.
- Reading a series' shape and a member's place in each order from a folder's name, and whether it
  goes round.
- Finding the links, and the folders that each one needs.
- Turning a listed branch into its path, what the last looks notice, and leaving or putting straight
  back a branch and all that its links need.
- Numbering batches, setting their permissions and .hollow's, taking turns with other runs, choosing
  the branches that `--undo` and `--restore` put back, and the exit codes for all that.
- Counting litter and the branches that are left out, choosing the reason that `--spared` gives, and
  printing paths and warnings.

Generated drives are compared with slow models, on a simulated disk (src/model.tests) and a real one
(test/kernel.py). Both then remove the listed branches and see that no link breaks, and the second
that only litter is lost. Unreadable parts, mounts, changes during the walk and disks that ignore
case are tested only on the simulated disk, and devices only by their kind. Both models also
try `--min-clicks`, with litter links between small and large branches.

The second also clears each drive and undoes that. On the simulated disk, a clearing and an undoing
are killed at each file operation, and meet power cuts, failing calls and each other.
test/clearing.py tries odd names, 10,000 branches, kills, rival runs and planted links on a real
one. Other users' batches are tested only on the simulated disk.

The compiler checks that the program runs no other program.
