# Notes

## Rules that must always hold
1. **Nothing of mine is in a listed branch.** It holds only folders and litter. An empty file is
   content unless a litter rule matches it.
2. **What couldn't be read is never called empty,** and nor is any branch that it's part of.
3. **Removing every listed branch breaks no link** that's left in the surveyed tree.
4. **A folder that's empty on purpose is spared:** one with a keep marker, or an empty member of an
   otherwise filled series.
5. **Each hollow branch is listed once, whole.** None lies inside another, none is missed, and the
   one with the most pointless clicks comes first.
6. **The survey changes nothing** on the drive.
