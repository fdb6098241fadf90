# Notes

## Rules that must always hold
1. **Nothing of mine is in a listed branch.** It holds only folders and litter. An empty file is
   content unless a litter rule matches it.
2. **What couldn't be read is never called empty,** and nor is any branch that it's part of. That
   includes a folder that the drive lists but won't show me.
3. **Removing every listed branch breaks no link** that's left in the surveyed tree.
4. **A folder that's empty on purpose is spared:** one with a keep marker, or an empty member of an
   otherwise filled series.
5. **Each hollow branch is listed once, whole,** unless rule 12 leaves it out. None lies inside
   another, none is missed, and the one with the most pointless clicks comes first.
6. **Without `--clear`, `--undo` or `--restore`, nothing on the drive changes.**
7. **Unless I say `--anyway`, an incomplete survey gives `-0` no path, and `--clear` moves
   nothing.**
8. **Nothing in or below a folder that a `keep-with` rule covers is listed,** nor is any folder
   above it.
9. **The second order and going round only spare more:** no folder is newly listed because of them.
10. **Clearing loses nothing.** Nothing of mine is deleted or overwritten, and even if a run is
    killed or two run at once, each branch is whole, in its place or held where I can put it back.
11. **Only listed branches are cleared, and nothing outside FOLDER changes,** whatever someone has
    planted in .hollow.
12. **With `--min-clicks N`, a branch with fewer than N clicks is never listed or cleared.**
    `--min-clicks 1` gives the same answers as no option.
13. **Only what my own clearing took is put back,** and, unless I say `--anyway`, only into the
    folder that it came from. An inode alone isn't enough to tell, so a drive with no times of
    creation needs `--anyway`. Batches from before folders were recorded have no such check.
14. **The script of a name's digits never changes which folders a series spares.**

## Other rules
- The surveyed folder itself is never listed, since its siblings and the links to it aren't
  surveyed. If it's all hollow, its subfolders are listed.
- Above the surveyed folder, only a name that a keep rule matches counts. A marker, a series or a
  `keep-with` rule spares nothing from up there, and a survey that starts at or in a cache takes its
  files for content.
- Every file or link in a thumbnail cache is litter, even a document that was saved there. So is any
  file whose name begins with `._`. Neither is looked into.
- In the built-in rules `.AppleDouble` is no cache, since it holds resource forks. A file named
  `.Parent` is litter in any folder.
- A link is content, even if it dangles, unless a litter rule covers it. A link that's litter goes
  with its branch, so it spares nothing unless its own folder stays, as one that's left out does.
- If a left-out branch's link needs a part of a large branch, the rest of that is listed or left out
  piece by piece. So a row can appear that's only a part of a row without `--min-clicks`.
- `--spared` names a folder that only a left-out link needs just if it has N clicks or more. A
  smaller one is left out like any other. The `Left out` line also counts the small pieces of a
  branch that such a link has split.
- If `--min-clicks` is given twice, only the last one is read.
- Leaving a branch out doesn't change the exit code, and `--default-rules` ignores `--min-clicks`.
- Shortcuts aren't links. Windows .lnk files, Mac aliases and .desktop files are content, and where
  they point isn't read.
- A folder that's spared by a marker, a keep rule or a series is spared with all its subfolders. One
  that's spared by a link or as a mount point isn't, so a hollow subfolder of it is listed.
- For `keep-with`, litter and markers count like other files, a link is never a folder, and one
  entry may match several patterns. An entry whose kind can't be read counts as either kind.
- A marker in a folder that has content at any depth spares nothing more. An unreadable part isn't
  taken for content there, so the marker still spares the subfolders.
- A series is siblings whose names differ only in numbers or listed words. So "New folder (3)" is
  spared beside a filled "New folder (2)". If 2027 holds only a file and empty months, 2027/01 is
  listed.
- A series is "otherwise filled" if at least half of its members are. In an emptier one the next
  member is still spared, so that February is safe in January.
- In a series, a member with only a marker counts as empty. One with an unreadable part and no
  content in sight may be empty or filled, so a folder is spared if either would spare it.
- The usual order of a series is by year (the first 19xx or 20xx, unless a date such as 20270108
  comes before it), then by word, then by the other numbers from the left. A weekday counts as one
  of those numbers, but last if it begins a name that has a year or a word, as in Fri 8 Jan.
- The second order compares a name's numbers and listed words from right to left. A name whose first
  number has four digits or more, counting leading zeros, has its usual place in both orders.
- A number that's followed directly by st, nd, rd or th, in either case and with no further letter,
  counts as that number alone, even if a `series` line lists those letters.
- Members that tie for next are all spared.
- A dangling link spares the folders up to its missing name, as its file may be yet to come.
- After an incomplete survey, `-0` says that the paths were held back even if there were none.
- A link through /proc/self can't be followed, and is reported so.
- A pipe, a socket or a device is never litter.
- A thumbnail cache beside real content is a hollow branch of its own.
- A litter file that can't be opened is an unreadable part.
- So is a folder or a litter file that the drive says doesn't exist, but still lists, even beside
  content. Such a folder counts as one, and may be a member of a series. One that's no longer listed
  was deleted, which is just a change to the folder that held it.
- A folder with no content of its own that changes while it's walked counts as unreadable. So does
  one that's moved then, or that ends up with a subfolder that the walk never saw. The top does only
  for such a subfolder. Later changes aren't seen, so on a busy drive, look again before removing
  anything.
- A subfolder or a link that comes and goes beside content during a survey can make it incomplete.
  A folder that moves from a part with content that's yet to be walked into one that has been walked
  isn't noticed, and nor are its links.
- Quotes, or a `#` after a pattern, are a part of the pattern. A rule that matches nothing gets no
  warning.
- The empty folder of a Git submodule that isn't checked out is listed like any other.
- An accented letter matches whether it's stored as one character or two, but only in its own case.
- A broken link on the way to ~/.config/hollow/rules stops the survey, as an unreadable list does.
- Other file systems that are mounted in the tree are surveyed too.
- Branches with equal clicks are in the order of a walk that takes names in byte order.
- The report shows control characters, backslashes and bytes that aren't UTF-8 as `\xhh`. A
  warning about a branch does too, and any other shows a control character as `\u{h}`.
- The counts in `Cleared 10,000 branches` and `Left out 10,000 smaller branches` have commas, as the
  table's summary does.
- Only the exact name .hollow is special. A survey that starts at or in one counts one folder.
- A link outside .hollow that leads through it and back into the tree is followed, and spares what
  it needs. If it can't be followed in there, it ends, and the survey is still complete.
- On a drive that can't give a batch to its maker alone, or that gives new folders to another user,
  as NFS may for root, `--clear` moves nothing and exits with 2.
- A new .hollow gets FOLDER's group and permissions, so that whoever may change FOLDER may clear
  too. If I'm not in that group, it may keep my own group and the usual permissions, with no
  warning.
- A batch's name is a number from 1 up, of any length, with no leading zero. Anything in .hollow
  with such a name counts toward the next number, but only a real folder is a batch.
- Another user's batch is passed over with a note on standard error, even by root, since it may have
  been planted. That doesn't change the exit code, and `--undo` takes my own newest batch.
- Others can write in a batch if its group or everyone may write in it or in its branches/, if
  branches/ is another user's, or if they may enter it and write its list. Such a batch is passed
  over even if it's really mine, until I close it again. So is one whose list is another user's.
- A batch of mine that can't be read is named on standard error, and the exit code is 1. `--undo`
  stops at it, and `--held` and `--restore` go on.
- A batch that a killed run left with no branch is passed over, and `--undo` and `--restore` remove
  it. A batch or a .hollow with anything else in it is never removed.
- All four options exit with 2, before any survey, if .hollow isn't a real folder. So does `--clear`
  if it can't make a batch, or if FOLDER is replaced as it starts.
- If moves were made but can't be synced, or an emptied batch can't be removed, that's said on
  standard error, and the exit code is 1.
- A branch is also left if it has gained a folder that a keep or `keep-with` rule covers, or another
  disk. One that has only gained plain folders or litter is cleared, unless a folder arrives during
  a last look, too late to be looked into.
- A left branch's links are those that the survey saw there, and those that it has when it's left.
- If a branch can't be put straight back, it stays held and is named, but doesn't count as cleared.
- A clearing leaves a branch whose folder has been replaced since the batch was made, and puts none
  straight back into such a folder, even with `--anyway`. Within that one run, the inode is enough
  to go by if the drive has no times of creation.
- If a branch's old path is taken and its folder is another one too, the warning gives only the
  first, since `--anyway` wouldn't help.
- A run that clears or puts back locks FOLDER with flock, and waits as long as another holds that.
- `--restore` follows the links in PATH, but stops at one that stands where a held branch was, or
  above or below there, if PATH then names a held branch.
- `--held`, `--undo` and `--restore` read no rules, and ignore `--rules`.
