# hollow

Finds the largest branches of a folder tree that hold only more folders and desktop litter, and
ranks them by the pointless clicks that they offer. It runs on Linux, and only reads.

    stet build -o out/hollow

With out/ on your PATH:

    $ mkdir -p drive/old/{photos/2009,misc} drive/bills/{2026-12,2027-01} drive/{inbox,scans,temp}
    $ touch drive/old/photos/Thumbs.db drive/bills/2026-12/gas.pdf drive/inbox/.keep
    $ ln -s scans drive/latest
    $ hollow drive --spared
    clicks  litter  branch
         4       1  drive/old
         1       0  drive/temp

    2 hollow branches among 11 folders, with 5 pointless clicks.

    Spared:
      drive/bills/2027-01: it belongs to a series that's in use
      drive/inbox: it has a keep marker
      drive/scans: the link drive/latest needs it

A branch offers one click for each of its folders, and a whole thumbnail cache counts as one.
`litter` counts its files. For other programs, `-0` prints only the paths, each ended by a zero byte.

It exits with 0 after a complete survey, whatever it found, and with 2 if it couldn't make or print
one. It exits with 1 if some part couldn't be read or some link couldn't be followed, and names each
on standard error. The listed branches are still hollow then, but a link that it couldn't see or
follow might need one.

## What's spared
- A folder with a keep marker, such as `.keep`, or that a keep rule names, such as `.git`.
- Every folder that a surviving symbolic link leads into or passes through.
- The empty members of a series of sibling folders, such as `2027-01`, `Week 9` or `March`, if at
  least half of the series is filled. If less is, only the member after the last filled one.
- A mount point, and anything with a part that can't be read.

## Your own rules
Litter, keep markers and the words of a series come from [one list](src/default.rules). To edit it:

    mkdir -p ~/.config/hollow
    hollow --default-rules > ~/.config/hollow/rules
    echo 'litter *.tmp' >> ~/.config/hollow/rules

`$XDG_CONFIG_HOME` stands in for ~/.config if it's set, and `--rules FILE` picks a list for one run.

## What's proved and what's tested
Given what the walk noted about each folder and each link, these are proved (src/branches.stet):
- No listed branch has content, an unreadable part, a keep marker, a folder that a keep rule names
  or a mount point, at any depth.
- No link outside the listed branches needs any folder inside one.
- No branch lies inside another or is listed twice, and they're in order of their counted clicks.
- Every folder that wasn't given a reason to stay is in a listed branch.

The rest is only tested: reading the disk, matching rules, following links, recognizing series,
sparing the subfolders of a spared folder, sparing nothing without cause, counting clicks and
printing. Generated drives are compared with a slow model, and test/kernel.py removes the listed
branches from real trees to see that no link breaks. Unreadable parts, mounts and disks that ignore
case are tested on a simulated disk.

The runtime enforces that no file is changed, since package.stet grants only reading.
