# Reviews

## 2027-01-08, at 5bf187e
One bug was found.

### Bug: `--undo` takes a planted batch for mine, and moves a stranger's file into my private folder
On a shared drive, any group-writable folder of mine can be turned into "my" newest batch.

    # Me:
    mkdir -p d/old d/team d/me/.ssh; touch d/team/plan d/me/.ssh/known_hosts
    chmod 2775 d d/team; chmod 700 d/me
    hollow d --clear                 # Batch 1 holds d/old. d/.hollow is group-writable, like d.

    # Anyone in the group:
    mv d/team d/.hollow/2
    mkdir -m 775 d/.hollow/2/branches
    echo their-key > d/.hollow/2/branches/0
    echo '{"paths":["me/.ssh/authorized_keys"]}' > d/.hollow/2/old-paths.json

    # Me:
    hollow d --undo

- **Right answer:** batch 2 is passed over or refused, and nothing appears in d/me. No clearing made
  it: others can write in it, its list and branches/ are another user's, and its "branch" is a file.
  README.md says that `--undo` puts back *your* newest batch, and NOTES.md that another user's is
  passed over "since it may have been planted". Nobody should get to write in a folder that's closed
  to them.
- **What it did:** it printed `Put back d/me/.ssh/authorized_keys` and exited with 0, with no
  warning. The other user's file is then there, still theirs, and d/old is still held.
  `--restore d/me` does the same, and `--held` lists the file as mine. They can choose any free name
  in FOLDER that I can write, which is all of it for root on the file server.
- The review had only one user. So the second part was run as that user, and its branches/ and
  old-paths.json were then given to user 1234 by `chown -R`.

### For the owner to decide
Each of these was seen, and README.md or NOTES.md allows it. The worst come first.
1. **Should `.AppleDouble/` be litter beside the files that it belongs to?** It holds their resource
   forks, which aren't thumbnails and can't be made again. With an empty `Fonts/Garamond` whose data
   is in `Fonts/.AppleDouble/Garamond`, that folder is cleared, and deleting the batch loses the
   font. So is `p/@eaDir` with a thesis.docx in it, and a folder with only `._notes.txt`.
2. **Should a folder that's moved during a survey make it incomplete?** `z/proj` held a link to
   `scans`, and was moved into `a` after the walk had left `a` and before it reached `z`. Both have
   files. `--clear` moved `scans` and exited with 0, and the link broke, though it was in the tree
   all along. README.md only warns of links that change *after* the survey, which break too.
3. **Is it acceptable that a save into an open branch is held in silence?** After
   `cd d/old; hollow .. --clear; echo work > thesis`, the file is in the batch. `--held` shows just
   `d/old`, so nothing warns before the batch is deleted.
4. **Should these next folders be spared?** With September to December filled, January is listed in
   a year from `01 Sep` to `10 Jun`, and from `2026-27 Sep` to `2026-27 Jun`. README.md's limits
   name neither form. `01022027` is listed after a filled `31012027`. Among 2027-01 to 2027-06, with
   January filled, one early file in June gets February listed.
5. **Should a survey look above its folder, and at shortcuts?** `hollow repo/refs` lists a bare
   repository's `heads` and `tags`. A folder is listed below a `.keep` that's above the top, and so
   is one that a .desktop file points to.
6. **Should one link or name be able to stop a clearing?** A link to /etc/mtab, /dev/stdout or a
   running process's /proc/PID/cwd makes each survey incomplete, so `--clear` needs `--anyway`. A
   file in .hollow named with 255 nines makes `--clear` exit with 2 until it's removed.

### What else was tried, with no bug found
- 1,500 drawn drives with litter links, caches, series and names that aren't UTF-8, each cleared
  three times with various `--min-clicks` and then put back. Just the listed branches moved, no
  surviving link changed where it leads, and everything came back.
- The edges of `--min-clicks`, odd FOLDER and `--restore` paths, rules with CR LF or from a pipe,
  names that steer a terminal, and series in ten forms.
- Real unreadable, unsearchable and read-only folders, damaged lists of old paths, a pipe in place
  of one, a clearing inside another's FOLDER, 300 batches and full output.
- Size: 200,000 branches take 3 s to survey, 12 s to clear and 4 s to undo. A branch that's
  30,000 folders deep clears in 7 s, and 100,000 links take 1 s.
- Not tried: mounts, network drives, power cuts, and kills or rival runs, which test/clearing.py has.

### What's called proved
`stet prove` still passed on a scratch copy with these six slips, so README.md now says less:
- The look before a move, and the one after it, were each aimed at the batch's first branch.
- The list of old paths was written in reverse, and after its sync.
- The list was removed after looking for branches/ in the wrong folder.
- A link that was denied on its way ended with no problem reported.
- `-0` was given the top in place of each listed branch.
