import system { FakeDisk }
import tasks
import unix { FileIdentity }
import ./branches
import ./drives

with Fs, Disk, FileInfo, FileControl = FakeDisk.new()

fn listed(tree: Tree) -> List<Text> {
  branches.find(tree, rules.defaults()).branches.map(branch => tree.path(branch.root))
}

test "a bind mount of the same disk is spared" {
  drives.build(["d/a/", "d/b/"])
  for mount in [2, 1, 1, 1] {
    FileInfo.id_of.answer_next(:ok(FileIdentity { mount, created: none }))
  }

  expect listed(run("d", rules.defaults()).tree) == ["b"]
}

test "only a file or a link can be litter, whatever its name and wherever it is" {
  defaults = rules.defaults()
  var walker = Walker { rules: defaults, tree: Tree(), identities: [] }
  cache = walker.tree.add(top, "@eaDir", Facts { is_cache: true })
  (holder, name) = each((top, "Thumbs.db"), (cache, "Thumbs.db"), (cache, "other"))
  expect FileKind.all.filter(kind => walker.is_litter(holder, name, kind)) == [:file, :link]
}

test "content that's renamed during the survey doesn't leave its parent looking empty" {
  drives.build(["d/a/first/", "d/a/second/thesis.odt"])
  defaults = rules.defaults()
  folder = io.Folder.open_to_read("d")
  identity = Identity.of(file_details.metadata_of(folder))
  var walker = Walker { rules: defaults, tree: Tree(), identities: [identity] }
  file_trees.walk_in(folder, entry => {
    if entry.event is :found(_) and name_of(entry) == "first" {
      _ = tasks.sleep(1s)
      io.rename("d/a/second", "d/a/renamed")
    }

    walker.record(entry)
    :enter
  })

  expect listed(walker.tree) == ["a/first"]
  expect walker.problems == [Problem { attempt: :read, path: "a", reason: :changed }]
}

test "whichever call fails, no content is listed, and a wrong answer comes with a warning" {
  drives.build(["d/a/b/file", "d/c/e/Thumbs.db", "d/f/link -> ../g", "d/g/"])
  Fs.failing_calls = [each(0..100)]
  surveyed = run("d", rules.defaults()) catch _ { return }
  found = listed(surveyed.tree)
  expect found.all(path => path == "c" or path == "c/e" or path == "g")
  expect found == ["c"] or not surveyed.problems.is_empty()
}

test "a top that can't be listed fails the survey" {
  drives.build(["d/a/"])
  FileInfo.read_folder.answer_next(:failed(:other))
  expect run("d", rules.defaults()) fails io.Error { reason: :other, .. }
}

test "a folder that may be a mount point, for all that can be learned, is unreadable" {
  drives.build(["d/a/", "d/b/"])
  if each(false, true) {
    FileInfo.id_of.answer_next(:ok(FileIdentity { mount: 1, created: none }))
  }

  FileInfo.id_of.answer_next(:failed(:other))
  surveyed = run("d", rules.defaults())
  expect listed(surveyed.tree) == ["b"]
  expect surveyed.problems == [Problem { attempt: :read, path: "a", reason: :other }]
}
