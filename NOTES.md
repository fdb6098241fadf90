# Notes

## Rules that must always hold
1. **Nothing of mine is in a listed branch.** It holds only folders and litter. An empty file is
   content unless a litter rule matches it.
2. **What couldn't be read is never called empty,** and nor is any branch that it's part of. That
   includes a folder that the drive lists but won't show me.
3. **Removing every listed branch breaks no link** that's left in the surveyed tree.
4. **A folder that's empty on purpose is spared,** with every folder above and below it. That's one
   that a keep marker, a keep rule or a `keep-with` rule covers, or an empty member of an otherwise
   filled series, whatever the script of its digits.
5. **Each hollow branch is listed once, whole,** unless it has fewer clicks than `--min-clicks`, and
   then it's never listed. None lies inside another, none is missed, and the one with the most
   pointless clicks comes first.
6. **Only `--clear`, `--undo` and `--restore` change the drive,** and nothing outside FOLDER
   changes, whatever someone has planted in .hollow. Only listed branches are cleared.
7. **Unless I say `--anyway`, an incomplete survey gives `-0` no path, and `--clear` moves
   nothing.**
8. **Clearing loses nothing.** Nothing of mine is deleted or overwritten, and even if a run is
   killed or two run at once, each branch is whole, in its place or held where I can put it back.
9. **Only what my own clearing took is put back,** and, unless I say `--anyway`, only into the
   folder that it came from. An inode alone isn't enough to tell, so a drive with no times of
   creation needs `--anyway`. Batches from before folders were recorded have no such check.

## Other rules
These are the rules that neither SPEC.md nor README.md gives.

### Litter and content
- Litter is known by its name or its place, and is never looked into. So the built-in rules take any
  file whose name begins with `._` for litter, and any that's named `.Parent`. They don't take
  `.AppleDouble` for a cache, since it holds resource forks.
- A pipe, a socket or a device is never litter.
- A thumbnail cache beside real content is a hollow branch of its own. A survey that starts at or in
  a cache takes its files for content.
- An accented letter matches a rule whether it's stored as one character or two, but only in its own
  case.

### Sparing
- A folder that's spared by a link or as a mount point doesn't spare its subfolders. Other file
  systems that are mounted in the tree are surveyed too.
- A marker in a folder that has content at any depth spares nothing more. An unreadable part isn't
  taken for content there, so the marker still spares the subfolders.
- For `keep-with`, litter and markers count like other files, a link is never a folder, and one
  entry may match several patterns. An entry whose kind can't be read counts as either kind.
- Only the exact name .hollow is special. A survey that starts at or in one counts one folder.

### Links
- A link is content, even if it dangles, unless a litter rule covers it. A link that's litter goes
  with its branch, so it spares nothing unless its own folder stays.
- A dangling link spares the folders up to its missing name, as its file may be yet to come.
- Shortcuts aren't links. Windows .lnk files, Mac aliases and .desktop files are content, and where
  they point isn't read.
- A link through /proc/self can't be followed, and is reported so.
- A link outside .hollow that leads through it and back into the tree is followed, and spares what
  it needs. If it can't be followed in there, it ends, and the survey is still complete.

### Series
- Only siblings count, whatever their names mean. So "New folder (3)" is spared beside a filled "New
  folder (2)", and if 2027 holds only a file and empty months, 2027/01 is listed.
- A member with only a marker counts as empty. Members that tie for next are all spared.
- The usual order is by year (the first 19xx or 20xx, unless a date such as 20270108 comes before
  it), then by word, then by the other numbers from the left. A weekday counts as one of those
  numbers, but last if it begins a name that has a year or a word, as in Fri 8 Jan.
- The second order compares a name's numbers and listed words from right to left. A name whose first
  number has four digits or more, counting leading zeros, has its usual place in both orders.
- A number that's followed directly by st, nd, rd or th, in either case and with no further letter,
  counts as that number alone, even if a `series` line lists those letters.

### Incomplete surveys
- A litter file that can't be opened is an unreadable part.
- So is a folder or a litter file that the drive says doesn't exist, but still lists, even beside
  content. Such a folder counts as one, and may be a member of a series. One that's no longer listed
  was deleted, which is just a change to the folder that held it.
- A folder with no content of its own counts as unreadable if it changes while it's walked. Any
  folder does if it's moved then, or ends up with a subfolder that the walk never saw. The top does
  only for such a subfolder. So a subfolder or a link that comes and goes can make a survey
  incomplete, even beside content.
- `-0` says that the paths were held back even if there were none.

### Options and output
- A broken link on the way to ~/.config/hollow/rules stops the survey, as an unreadable list does.
- `--held`, `--undo` and `--restore` read no rules, and ignore `--rules`. `--default-rules` ignores
  `--min-clicks`, and if that's given twice, only the last one is read.
- If a left-out branch's link splits a large branch, each piece is listed or left out by its own
  clicks, and the `Left out` line counts the small ones. `--spared` names a folder that only such a
  link needs just if it has enough clicks to be listed.
- Branches with equal clicks are in the order of a walk that takes names in byte order.
- The report shows control characters, backslashes and bytes that aren't UTF-8 as `\xhh`. A warning
  about a branch does too, and any other shows a control character as `\u{h}`.
- The counts below the table have commas, as in `Cleared 10,000 branches`.

### Clearing
- `--clear`, `--held`, `--undo` and `--restore` exit with 2, before any survey, if .hollow isn't a
  real folder. `--clear` also does if FOLDER is replaced as it starts, or if it can't make a batch
  that's mine alone, as when NFS gives root's new folders to another user.
- A run that clears or puts back locks FOLDER with flock, and waits as long as another holds that.
- A new .hollow gets FOLDER's group and permissions, so that whoever may change FOLDER may clear
  too. If I'm not in that group, it may keep my own group and the usual permissions, with no
  warning.
- A batch's name is a number from 1 up, of any length, with no leading zero. Anything in .hollow
  with such a name counts toward the next number, but only a real folder is a batch.
- A branch is also left if it has gained a folder that a keep or `keep-with` rule covers, or another
  disk. One that has only gained plain folders or litter is cleared, unless a folder arrives during
  a last look, too late to be looked into.
- A left branch's links are those that the survey saw there, and those that it has when it's left.
- A clearing leaves a branch whose folder has been replaced since the batch was made, and puts none
  straight back into such a folder, even with `--anyway`. Within that one run, the inode is enough
  to go by if the drive has no times of creation.
- If a branch can't be put straight back, it stays held and is named, but doesn't count as cleared.
- If a run's moves can't be synced, in either direction, or an emptied batch can't be removed,
  that's said on standard error, and the exit code is 1.

### Putting back
- A batch that may have been planted is passed over even by root, and even if it's really mine,
  until I close it again. That doesn't change the exit code, and `--undo` takes my next newest.
- Others can write in a batch if its group or everyone may write in it or in its branches/, if
  branches/ is another user's, or if they may enter it and write its list.
- A batch of mine that can't be read is named on standard error, and the exit code is 1. `--undo`
  stops at it, and `--held` and `--restore` go on.
- A batch that a killed run left with no branch is passed over, and `--undo` and `--restore` remove
  it. A batch or a .hollow with anything else in it is never removed.
- If a branch's old path is taken and its folder is another one too, the warning gives only the
  first, since `--anyway` wouldn't help.
- `--restore` follows the links in PATH, but stops at one that stands where a held branch was, or
  above or below there, if PATH then names a held branch.
