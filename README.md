# hollow

Years of reorganizing leave a shared drive full of folders that look promising and contain nothing.
hollow finds the largest branches that hold only more folders and desktop litter, such as
`Thumbs.db`, and spares the empty folders that something still depends on. It can clear those
branches away, and put them back if you change your mind.

It runs on Linux, and it only reads unless you say `--clear`, `--undo` or `--restore`.

## Finding the hollow branches
Build the program in this folder, and put it on your PATH:

    stet build -o out/hollow
    export PATH="$PWD/out:$PATH"

Then run `hollow FOLDER`, or just `hollow` for the current folder. To try it on a small drive, run
these commands in bash, in an empty folder:

    $ mkdir -p drive/old/{photos/2009,misc} drive/bills/{2026-12,2027-01} drive/{inbox,scans,temp}
    $ touch drive/old/photos/Thumbs.db drive/bills/2026-12/gas.pdf drive/inbox/.keep
    $ ln -s scans drive/latest
    $ hollow drive --spared
    clicks  litter  branch
         4       1  drive/old
         1       0  drive/temp

    2 hollow branches among 11 folders, with 5 pointless clicks.

    Spared:
      drive/bills/2027-01: it belongs to a series that's in use
      drive/inbox: it has a keep marker
      drive/scans: the link drive/latest needs it

The branch that wastes the most clicks comes first. A branch offers one click for each of its
folders, and a whole thumbnail cache counts as one. The `litter` column counts the branch's files.
`--spared` adds the list of the folders that were spared, with the reason for each.

## Clearing them, and putting them back
`--clear` moves each listed branch whole into a new batch, FOLDER/.hollow/N, which only you can look
into. Nothing is deleted until you delete the batch. Read the [limits](#limits) before you clear a
real drive. This example goes on with the drive from above:

    $ hollow drive --clear
    clicks  litter  branch
         4       1  drive/old
         1       0  drive/temp

    2 hollow branches among 11 folders, with 5 pointless clicks.
    Cleared 2 branches into batch 1.
    $ hollow drive --held
    1  drive/old
    1  drive/temp
    $ hollow drive --restore drive/old/photos
    Put back drive/old
    $ hollow drive --undo
    Put back drive/temp

`--held` lists what has been cleared, with the number of its batch. `--undo` puts back your newest
batch, and `--restore PATH` puts back each branch that was at PATH, below it or around it. When
you're sure of a clearing, `rm -r drive/.hollow/1` makes it final.

- A clearing looks at each branch again just before and just after it moves. It leaves one that has
  gained anything but folders and litter, can't be read or can't be moved without copying. It also
  leaves any branch that the links in such a branch need.
- A branch stays held if anything is at its old path, or if the folder that held it is gone or is
  now a link.
- A branch only goes back into the very folder that it was taken from, which is known by its inode
  and its time of creation. You may rename FOLDER, or reach it by another path. But if another
  folder is there, as after the drive is copied, or if the drive can't tell, the branch stays held.
  Look at `--held`, and then add `--anyway`, which waives just this check.
- `--held`, `--undo` and `--restore` pass over a batch that may have been planted, with a note that
  says why. That's a batch that's another user's, that others can write in, or whose list of old
  paths is another user's.
- A run can be killed at any moment, and each branch is then in its place or held. In a batch,
  old-paths.json lists the old paths and their folders, and branches/0 is the first of those
  branches.

## Other options, and exit codes
To deal with the mazes first, `--min-clicks N` leaves out each branch that offers fewer than N
clicks, so that it's neither printed nor cleared. N is from 1 to 1000000, and the option can't be
used with `--held`, `--undo` or `--restore`.

    $ hollow drive --min-clicks 2
    clicks  litter  branch
         4       1  drive/old

    1 hollow branch among 11 folders, with 4 pointless clicks.
    Left out 1 smaller branch.

For other programs, `-0` prints only the paths, each ended by a zero byte.

A survey is *incomplete* if some part couldn't be read or some link couldn't be followed. The listed
branches are still hollow then, but a link that hollow couldn't see or follow might need one. So
unless you add `--anyway`, `--clear` moves nothing, and `-0` holds back the paths, since a pipe
ignores the exit code.

| Exit code | What it means |
|-|-|
| 0 | The job was done in full, whether or not any branch was found. |
| 1 | The survey was incomplete, a branch was left in place, or one stayed held. Standard error names each problem. |
| 2 | The job couldn't be started, its answer couldn't be printed, or there was nothing to put back. |

## What's spared
Some empty folders are there on purpose, so hollow doesn't list them.
- It spares a folder with a keep marker, such as `.keep`, or that a keep rule names, such as `.git`.
- It spares a folder that directly holds all that a `keep-with` rule lists. The built-in rules know
  a Maildir by its `cur/`, `new/` and `tmp/`, and a bare repository by its `HEAD`, `objects/` and
  `refs/`.
- It spares every folder that a surviving symbolic link leads into or passes through. A link in a
  branch that `--min-clicks` leaves out survives too, so then only the other parts of a large branch
  that it needs can be listed.
- It spares the empty members of a series that's in use, as described below.
- It spares a mount point, and anything with a part that can't be read. That includes a folder that
  a share lists, and then says doesn't exist.
- It spares any folder named `.hollow`, whatever your rules say. That counts as one folder, and
  isn't surveyed.
- It never lists FOLDER itself. If that's all hollow, its subfolders are listed.

A *series* is a set of sibling folders whose names differ only in numbers or in listed words, such
as `2027-01`, `Week 9`, `3rd Quarter` or `March`. The decimal digits of any script count, so `９月`
and `10月` are in one series, but other numerals, such as `四` and `Ⅳ`, don't.

If at least half of a series is filled, all its empty members are spared. Otherwise the series is
*young*, and only the next member after the last filled one is spared, by each of two orders. One is
the usual order, and the other reads a name from right to left, as `31-01-2027` and `Dec-26` need.
Where one listed word is all that counts, the order goes round, so if nothing follows a filled
`Dec`, the earliest empty month is spared. A member that can't be read may be empty or filled, so
both are allowed for.

## Your own rules
Litter, keep rules and the words of a series come from [one list](src/default.rules), which explains
its own format. These commands start a list of your own, and add a rule to it:

    mkdir -p ~/.config/hollow
    hollow --default-rules > ~/.config/hollow/rules
    echo 'litter *.tmp' >> ~/.config/hollow/rules

`$XDG_CONFIG_HOME` stands in for ~/.config if it's set, and `--rules FILE` picks a list for one run.
Your list replaces the built-in one, so it has only the rules that you copy into it.

## Limits
### Folders that may be listed though you need them
- Quotes, or a comment after a rule, are a part of its pattern, so that rule may spare nothing. A
  rule that matches nothing gets no warning.
- A Git submodule that isn't checked out is an empty folder, and is listed like any other.
- Anything that's saved in a thumbnail cache, such as `@eaDir`, is litter, even a document. Only a
  keep rule or a marker saves it.
- Above the surveyed folder, only a folder's name that a keep rule matches counts. Markers, series,
  links and `keep-with` rules aren't looked for there, so survey a whole mailbox or repository, and
  not a folder inside one.
- A young series spares only its next member by each order. With only `Jan` filled, `Mar` to `Dec`
  are listed.
- In a young series, one early file can get next month listed. With only January and June filled,
  February is listed.
- Both orders get some dates wrong, and then even the next member of a young series can be listed.
  That happens with:
  - the month, the day and a two-digit year, once the series spans two years, as in `12-31-26`
  - the day first, with a time or a weekday after the date, as in `31-01-2027 0900`
  - digits that run together and don't begin with the year, as in `31012027`
  - no year, across New Year, as in `31 Dec`, `12` or `Week 52`, since numbers never go round
  - a school year, as in `01 Sep` to `10 Jun` or `2026-27 Sep` to `2026-27 Jun`
  - another number that looks like a year, as in `Unit 2010 Jan 2027` or `Mon 1900`.
- Names that differ in anything but numbers and whole listed words aren't a series, such as
  `InvoicesJan` and `InvoicesFeb`, or `2026-11 Rome` and `2026-12 Oslo`.

### Changes that hollow can't see while it runs
- A folder that's moved during a survey can hide its links, so `--clear` may break one and still
  exit with 0. `--undo` mends that.
- A program that has a folder or a litter file of a branch open, or is working in it, can still
  write there after the last look. What it saves is in the batch and comes back with the branch, but
  is lost if you delete the batch. So is a file that arrives just as its branch moves, if the run is
  killed before it can put the branch back.
- After its survey, a clearing doesn't see a new reason outside a branch: a link that's made or
  changed elsewhere, a marker or a `keep-with` match in a folder above, or a series that has filled
  up. It follows new links only in the branches that it leaves, as far as it can read them.
- Only `--clear` takes a last look. If you remove the listed branches yourself on a busy drive, look
  at them again first.
- If a folder is moved out of FOLDER while hollow has it open, such as .hollow during a clearing,
  the branches go where that folder went.
- NFS can't check and rename in one step. If an empty folder appears at an old path there just as
  its branch returns, the branch replaces it.

### Drives and versions
- A branch on another disk than FOLDER's can't be cleared from there, so clear that disk's own
  folder.
- A drive that can't keep a folder private, such as exFAT or many SMB mounts, can't be cleared.
  There `--clear` moves nothing, and exits with 2. If it's a network share, run hollow on the file
  server itself.
- On a drive that doesn't say when a folder was created, as many shares don't, or before Linux 5.8,
  `--undo` and `--restore` always need `--anyway`.
- A batch from a version that didn't record folders has only the old paths, so it comes back without
  the check of its folders. Whoever may rename folders on the drive can steer its branches into
  another one. Such a version can't read this one's batches.

## What's proved and what's tested
The proofs cover what hollow decides from what it saw on the drive, for any list of rules. Reading
the drive is only tested, as are the other jobs under "What's only tested".

### What's proved
These rules about what's listed are proved, by the claims of `examine` in src/main.stet and `find`
in src/branches.stet:
- A listed branch holds only folders, and files or links that a litter rule covers. It has no keep
  marker, `.hollow` folder, mount point or part that couldn't be read.
- A folder that a keep or `keep-with` rule covers isn't listed, nor is any folder below or above it.
  The same goes for a folder with a marker and no content, and for the members of a series that
  "What's spared" describes.
- Reading a series' names from right to left, or going round from `Dec` to `Jan`, only ever spares
  more (src/series.stet).
- No link outside the listed branches needs a folder inside one, even a link in a branch that's
  left out.
- No hollow branch is missed. Every other folder is in a listed branch, unless it's FOLDER itself,
  lies above one that has to stay, or is in a branch with too few clicks. A folder never stays for
  content or a marker that wasn't seen in it (src/survey.stet).
- No branch with fewer clicks than `--min-clicks` is listed. The option lists no folder that isn't
  in a listed branch without it, and a minimum of 1 leaves nothing out.
- No branch lies inside another or is listed twice.
- A branch's clicks are the number of its folders, without those inside a cache. The most clicks
  come first, and ties are in the order that they were found.

These are proved of an incomplete survey, which is one that noticed an entry that it couldn't read
or a link that it couldn't follow (src/main.stet):
- It never exits with 0.
- Without `--anyway`, `-0` prints no path and `--clear` moves nothing.

These are proved of changes to the drive (src/main.stet, src/clearing.stet, src/batches.stet,
src/old_paths.stet and src/tidying.stet):
- Without `--clear`, `--undo` or `--restore`, hollow only reads.
- It opens only FOLDER for changes, and follows no link inside it to make one.
- It moves things only in the way that replaces nothing, apart from the NFS case above, and writes
  only to a file that it has just made.
- It removes only empty folders, and files named old-paths.json.
- `--clear` starts from just the branches that its own survey listed.
- A clearing saves and syncs a list of old paths before it moves anything. It takes a look before
  each move into the batch, moves only if that look passes, and takes another after the move. Only
  the order of these steps is proved, and not that they act on the right branch or list.
- Without `--anyway`, `--undo` and `--restore` move a branch only into a folder that has the inode
  and the time of creation that were read from its batch, unless none were, as with an older batch.

The compiler also checks that hollow runs no other program.

### What's only tested
These jobs have tests, and no proof:
- Seeing every entry and which folder holds it, and noticing mount points, changes during the
  survey, a folder that's listed but can't be looked up, and a FOLDER that's inside a kept folder.
- Reading the rules, and whether a pattern matches a name. Each built-in rule has a test.
- Telling from folders' names which of them form a series, and in what order.
- Finding the links and the folders that each one needs, and noticing one that can't be followed.
- That the paths which are printed or moved are those of the listed branches.
- Looking at the branch that moves, noticing what has changed in it, and then leaving it or putting
  it straight back, with all that its links need.
- That a cleared branch can be put back, even after a kill or a power cut. That takes a list of old
  paths that's right, is on the disk in full, and stays for as long as the batch holds a branch.
- Reading a folder's inode and time of creation, recording those of the folder that a branch really
  leaves, reading them back, and checking them when a clearing puts a branch straight back.
- Passing over a batch that may have been planted.
- Numbering batches, setting their permissions and .hollow's, taking turns with other runs, choosing
  what `--undo` and `--restore` put back, and the exit codes for all that.
- Counting litter and the branches that are left out, and wording `--spared` and the warnings.

Generated drives are compared with slow models, on a simulated disk (src/model.tests) and a real one
(test/kernel.py), with and without `--min-clicks`. Both tests then remove the listed branches and
see that no link breaks. The real one also sees that only litter is lost, and clears each drive and
undoes that. Unreadable parts, mounts, changes during the survey and disks that ignore case are
tested only on the simulated disk, and devices only by their kind. No test has a real share:
test/shares.py has strace give a share's answers, and is skipped without strace.

On the simulated disk, a clearing and an undoing are killed at each file operation, and meet power
cuts, failing calls and each other. On a real one, test/clearing.py tries odd names, 10,000
branches, kills, rival runs and planted links. It also tries a copied drive and a replaced folder.
Other users' batches, planted ones and folders that are swapped during a run are tested only on the
simulated disk.

## Working on hollow
`stet prove --thorough` proves the claims, and `stet test --thorough --scripts` runs every test.
[SPEC.md](SPEC.md) is the owner's brief, and [NOTES.md](NOTES.md) has the rules that must always
hold and the finer ones that this page leaves out.

Start reading at src/main.stet. A run walks the drive in src/survey.stet, decides what stays in
src/staying.stet and ranks the rest in src/branches.stet. Then src/clearing.stet and
src/restoring.stet move the branches, and src/report.stet words the answers. The tests of the whole
command are in src/end_to_end, in a file for each subject.
