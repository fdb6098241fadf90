# Reviews
The three bugs below have been mended, and the owner has settled each question. NOTES.md and
README.md say what holds now.

## 2027-01-08, at 5bf187e
One bug was found.

### Bug: `--undo` takes a planted batch for mine, and moves a stranger's file into my private folder
On a shared drive, any group-writable folder of mine can be turned into "my" newest batch.

    # Me:
    mkdir -p d/old d/team d/me/.ssh; touch d/team/plan d/me/.ssh/known_hosts
    chmod 2775 d d/team; chmod 700 d/me
    hollow d --clear                 # Batch 1 holds d/old. d/.hollow is group-writable, like d.

    # Anyone in the group:
    mv d/team d/.hollow/2
    mkdir -m 775 d/.hollow/2/branches
    echo their-key > d/.hollow/2/branches/0
    echo '{"paths":["me/.ssh/authorized_keys"]}' > d/.hollow/2/old-paths.json

    # Me:
    hollow d --undo

- **Right answer:** batch 2 is passed over or refused, and nothing appears in d/me. No clearing made
  it: others can write in it, its list and branches/ are another user's, and its "branch" is a file.
  README.md says that `--undo` puts back *your* newest batch, and NOTES.md that another user's is
  passed over "since it may have been planted". Nobody should get to write in a folder that's closed
  to them.
- **What it did:** it printed `Put back d/me/.ssh/authorized_keys` and exited with 0, with no
  warning. The other user's file is then there, still theirs, and d/old is still held.
  `--restore d/me` does the same, and `--held` lists the file as mine. They can choose any free name
  in FOLDER that I can write, which is all of it for root on the file server.
- The review had only one user. So the second part was run as that user, and its branches/ and
  old-paths.json were then given to user 1234 by `chown -R`.

### For the owner to decide
Each of these was seen, and README.md or NOTES.md allows it. The worst come first.
1. **Should `.AppleDouble/` be litter beside the files that it belongs to?** It holds their resource
   forks, which aren't thumbnails and can't be made again. With an empty `Fonts/Garamond` whose data
   is in `Fonts/.AppleDouble/Garamond`, that folder is cleared, and deleting the batch loses the
   font. So is `p/@eaDir` with a thesis.docx in it, and a folder with only `._notes.txt`.
2. **Should a folder that's moved during a survey make it incomplete?** `z/proj` held a link to
   `scans`, and was moved into `a` after the walk had left `a` and before it reached `z`. Both have
   files. `--clear` moved `scans` and exited with 0, and the link broke, though it was in the tree
   all along. README.md only warns of links that change *after* the survey, which break too.
3. **Is it acceptable that a save into an open branch is held in silence?** After
   `cd d/old; hollow .. --clear; echo work > thesis`, the file is in the batch. `--held` shows just
   `d/old`, so nothing warns before the batch is deleted.
4. **Should these next folders be spared?** With September to December filled, January is listed in
   a year from `01 Sep` to `10 Jun`, and from `2026-27 Sep` to `2026-27 Jun`. README.md's limits
   name neither form. `01022027` is listed after a filled `31012027`. Among 2027-01 to 2027-06, with
   January filled, one early file in June gets February listed.
5. **Should a survey look above its folder, and at shortcuts?** `hollow repo/refs` lists a bare
   repository's `heads` and `tags`. A folder is listed below a `.keep` that's above the top, and so
   is one that a .desktop file points to.
6. **Should one link or name be able to stop a clearing?** A link to /etc/mtab, /dev/stdout or a
   running process's /proc/PID/cwd makes each survey incomplete, so `--clear` needs `--anyway`. A
   file in .hollow named with 255 nines makes `--clear` exit with 2 until it's removed.

### What else was tried, with no bug found
- 1,500 drawn drives with litter links, caches, series and names that aren't UTF-8, each cleared
  three times with various `--min-clicks` and then put back. Just the listed branches moved, no
  surviving link changed where it leads, and everything came back.
- The edges of `--min-clicks`, odd FOLDER and `--restore` paths, rules with CR LF or from a pipe,
  names that steer a terminal, and series in ten forms.
- Real unreadable, unsearchable and read-only folders, damaged lists of old paths, a pipe in place
  of one, a clearing inside another's FOLDER, 300 batches and full output.
- Size: 200,000 branches take 3 s to survey, 12 s to clear and 4 s to undo. A branch that's
  30,000 folders deep clears in 7 s, and 100,000 links take 1 s.
- Not tried: mounts, network drives, power cuts, and kills or rival runs, which test/clearing.py has.

### What's called proved
`stet prove` still passed on a scratch copy with these six slips, so README.md now says less:
- The look before a move, and the one after it, were each aimed at the batch's first branch.
- The list of old paths was written in reverse, and after its sync.
- The list was removed after looking for branches/ in the wrong folder.
- A link that was denied on its way ended with no problem reported.
- `-0` was given the top in place of each listed branch.

## 2027-01-08, a second look, at 9545fc2
Two more bugs were found. The code hasn't changed since the review above, so its bug is still open.

### Bug: a subfolder that's listed but can't be looked up is ignored, and its documents are cleared
A share or a FUSE drive can list a name and then say that there's no such file, as when the name is
in another character set. `ls -l` shows it as `d?????????`. The review had no such drive, so strace
gives that answer for the one name, every time that it's asked. Nothing on the disk changes.

    mkdir -p d/clients/Smith d/work; echo x > d/clients/Smith/contract.pdf; touch d/work/a
    strace -o /dev/null -P Smith -e inject=all:error=ENOENT hollow d --clear

- **Right answer:** d/clients isn't listed, Smith is named on standard error, nothing moves, and the
  exit code is 1. SPEC.md says that a branch with any unreadable part is never called empty, as do
  rules 1 and 2. Under the same strace, `find d` and `du d` name Smith and exit with 1.
- **What it did:** it listed d/clients with 1 click and no litter, printed `Cleared 1 branch into
  batch 1.` and exited with 0, with no warning. Both last looks passed. The contract is then
  d/.hollow/1/branches/0/Smith/contract.pdf, and goes when that batch is deleted on the server.
  `-0` prints d/clients too.
- Links in such a folder are missed in the same way. With Smith beside a document, and holding a
  link to an empty `scans`, `--clear` moved `scans` and exited with 0, and the link broke.

### Bug: next month's folder is listed if its number isn't in ASCII digits
Japanese keyboards type full-width digits like these.

    mkdir -p d/{１月,２月,３月,４月}; touch d/{１月,２月,３月}/a.pdf
    hollow d --spared

- **Right answer:** d/４月 is spared, as `4月` is beside a filled `1月` to `3月`. The names differ
  only in numbers, and three of the four are filled. That's rule 4, and neither README.md's limits
  nor NOTES.md makes an exception for other digits.
- **What it did:** it listed d/４月 and said `Nothing was spared.` It also lists `٢٠٢٧-٠٢` after a
  filled `٢٠٢٦-١٢` and `٢٠٢٧-٠١`. A line of `series １月 ２月 ３月 ４月` in the rules is refused.

### For the owner to decide
Each of these was seen. The worst come first.
1. **Should a batch be put back in another FOLDER than it came from?** NOTES.md doesn't say. Anyone
   who may write in d and d/pub can make d/pub/me/.config/autostart, with a `._x.desktop` in it.
   After my `hollow d/pub --clear`, they can `mv d/pub/.hollow d`. My `hollow d --undo` then put
   their folder in d/me/.config, below a 0700 folder, and exited with 0. The batch is really mine
   and still private, so try this too when mending the planted batch above. One user ran it all.
2. **Should a keep rule that's slightly wrong be accepted in silence?** `keep-with a/ b/ # mail`,
   `keep "My Scans"/` and `keep inbox`, with no slash, each left the folders listed. After
   `litter .*` and `keep .keep  # marker`, the marker itself is litter.
3. **Should a Git submodule that isn't checked out be spared?** In a fresh clone, `--clear` moved
   the empty vendor/lib, and `git status` then showed the submodule as deleted.
4. **Should these next folders be spared too?** README.md's limits name none of these forms.
   - In a young series, a number that looks like a year: `Unit 2010 Jan 2027` is listed after a
     filled `Unit 2010 Dec 2026`, and `Mon 1900` after `Mon 1800`.
   - Even when the rest are filled: `InvoicesFeb` after `InvoicesJan`, `May 2027` after `Apr. 2027`,
     and `2027-01` after `2026-11 Rome` and `2026-12 Oslo`.
5. **Should `--clear` say so when .hollow can't have FOLDER's group?** NOTES.md says that it gets
   it. When FOLDER was 0775 in a group that I'm not in, .hollow came out 0755 in my own group, with
   no warning, so that group can't make a batch there.
6. **Should a temporary link or subfolder stop a clearing?** Beside a document, one that came and
   went every 2 ms made a quarter of the surveys incomplete. A temporary file there made none so.

### What else was tried, with no bug found
- 4,382 runs of `-0`, `--clear` and `--undo` on a real disk, with each file call in turn given EIO,
  ESTALE, EINTR, EACCES, ENOSPC, SIGINT or SIGKILL by strace. None broke a link outside the listed
  branches or gave a wrong list with exit code 0, and `--undo` brought everything back.
- Old kernels and NFS, as strace can mimic them: no openat2, statx, renameat2, ACLs or flock.
- 400 rounds of four clearings and undoings at once, in a FOLDER and one inside it, with a late save
  and sometimes a kill. Everything came back.
- A real mount point (/dev/shm), a lease on a litter file, closed output, a limit of 5 to 64 open
  files, FOLDER as `link/..` or with a name that isn't UTF-8, and 30 odd rules.
- Size: 60,000 branches in as many parents clear in 4 s, a series of 100,000 takes 1 s, a chain of
  30,000 litter links 1 s, and 750 branches along a path of 15,000 bytes clear in 9 s.
- Not tried: real network drives, bind mounts, a second user and power cuts.
