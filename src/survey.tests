import system { FakeDisk }
import tasks
import unix { FileIdentity }
import ./branches
import ./drives

with Fs, Disk, FileInfo, FileControl = FakeDisk.new()

fn listed(tree: Tree) -> List<Text> {
  branches.find(tree, rules.defaults()).branches.map(branch => tree.path(branch.root))
}

test "a bind mount of the same disk is spared" {
  drives.build(["d/a/", "d/b/"])
  for mount in [2, 1, 1, 1] {
    FileInfo.id_of.answer_next(:ok(FileIdentity { mount, created: none }))
  }

  expect listed(run("d", rules.defaults()).tree) == ["b"]
}

// Walks d, and has someone else make a change just as the walk finds the entry named `first`.
fn walk_during(rules: Rules, change: fn() fails io.Error) -> (List<Text>, List<Problem>) {
  folder = io.Folder.open_to_read("d")
  identity = Identity.of(file_details.metadata_of(folder))
  finder = Finder(rules.layouts)
  var walker = Walker { rules, top_folder: folder, tree: Tree(), identities: [identity], finder }
  file_trees.walk_in(folder, entry => {
    if entry.event is :found(_) and name_of(entry) == "first" {
      _ = tasks.sleep(1s)
      change()
    }

    walker.record(entry)
    :enter
  })

  walker.note_each_abandoned()
  walker.note_each_withheld()
  (listed(walker.tree), walker.problems)
}

test "content that's renamed during the survey doesn't leave its parent looking empty" {
  drives.build(["d/a/first/", "d/a/second/thesis.odt"])
  if each(false, true) { drives.build(["d/a/Thumbs.db"]) }
  expect walk_during(rules.defaults(), () => io.rename("d/a/second", "d/a/renamed"))
    == (["a/first"], [Problem { attempt: :read, path: "a", reason: :changed }])
}

test "a marker that's added to a cache during the survey saves it" {
  drives.build(["d/@eaDir/first"])
  expect walk_during(rules.defaults(), () => io.save("d/@eaDir/.keep", ""))
    == ([], [Problem { attempt: :read, path: "@eaDir", reason: :changed }])
}

test "a folder that's moved away or replaced while it's walked isn't called empty" {
  drives.build(["d/a/first/"])
  is_replaced = each(false, true)
  (found, problems) = walk_during(rules.defaults(), () => {
    io.rename("d/a", "d/moved")
    if is_replaced { drives.build(["d/a/thesis.odt"]) }
  })

  expect not found.has("a")
    and problems == [Problem { attempt: :read, path: "a", reason: :changed }]
}

test "a folder that's moved away just before it's entered isn't called empty" {
  drives.build(["d/first/thesis.odt"])
  expect walk_during(rules.defaults(), () => io.rename("d/first", "aside"))
    == ([], [Problem { attempt: :read, path: "first", reason: :changed }])
}

test "work in a folder that has content is no cause for a warning" {
  drives.build(["d/a/first/", "d/a/thesis.odt"])
  expect walk_during(rules.defaults(), () => io.save("d/a/notes.odt", "")) == (["a/first"], [])
}

test "nor is a subfolder of it that's really deleted before its turn" {
  drives.build(["d/a/first/", "d/a/second/", "d/a/thesis.odt"])
  expect walk_during(rules.defaults(), () => io.remove("d/a/second")) == (["a/first"], [])
}

test "a link in a subfolder that's renamed beside content isn't missed without a warning" {
  drives.build(["d/a/first/", "d/a/second/link -> ../../scans", "d/a/thesis.odt", "d/scans/"])
  (_, problems) = walk_during(rules.defaults(), () => io.rename("d/a/second", "d/a/renamed"))
  expect problems == [Problem { attempt: :read, path: "a", reason: :changed }]
}

test "the root folder can be surveyed, with its absolute links" {
  drives.build(["d/a/", "d/b/", "d/link -> /here/d/a"])
  found = listed(run("/", rules.defaults()).tree)
  expect found.filter(path => path.starts_with("here")) == ["here/d/b"]
}

test "a link needs each folder that's the same one as it enters, as with a bind mount" {
  drives.build(["d/a/", "d/b/", "d/c/"])
  tree = run("d", rules.defaults()).tree
  identities = [0, 1, 2, 1].map(inode => some(Identity { device: 0, inode }))
  folder = io.Folder.open_to_read("d")
  var needed = List<Text>()
  link = Link { holder: top, name: "link", target: each("a", "c") }
  Tracer(tree, folder, "/here/d", identities).follow(link, id => needed.push(tree.path(id)))
  expect needed == ["a", "c"]
}

test "whichever call fails, no content is listed, and a wrong answer comes with a warning" {
  drives.build(["d/a/b/file", "d/c/e/Thumbs.db", "d/f/link -> ../g", "d/g/"])
  failing = each(0..=150)
  Fs.failing_calls = [failing]
  surveyed = run("d", rules.defaults()) catch _ { return }
  if failing == 150 { expect not Fs.failing_calls.is_empty() }  // So no call was left out.
  found = listed(surveyed.tree)
  expect found.all(path => path == "c" or path == "c/e" or path == "g")
  expect found == ["c"] or not surveyed.problems.is_empty()
}

test "whichever call fails, no part of a mailbox or a repository is listed" {
  drives.build(["d/a/cur/", "d/a/new/", "d/a/tmp/", "d/b/HEAD", "d/b/objects/", "d/b/refs/tags/"])
  failing = each(0..=150)
  Fs.failing_calls = [failing]
  surveyed = run("d", rules.defaults()) catch _ { return }
  if failing == 150 { expect not Fs.failing_calls.is_empty() }  // So no call was left out.
  expect listed(surveyed.tree) == []
}

test "a top that can't be listed fails the survey" {
  drives.build(["d/a/"])
  FileInfo.read_folder.answer_next(:failed(:other))
  expect run("d", rules.defaults()) fails io.Error { reason: :other, .. }
}

test "a folder that may be a mount point, for all that can be learned, is unreadable" {
  drives.build(["d/a/", "d/b/"])
  if each(false, true) {
    FileInfo.id_of.answer_next(:ok(FileIdentity { mount: 1, created: none }))
  }

  FileInfo.id_of.answer_next(:failed(:other))
  surveyed = run("d", rules.defaults())
  expect listed(surveyed.tree) == ["b"]
  expect surveyed.problems == [Problem { attempt: :read, path: "a", reason: :other }]
}
