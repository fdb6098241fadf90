import system { FakeDisk }
import unix { FakeProcess }
import ./drives
import ./tidying { tidy }

with Fs, Disk, FileInfo, FileControl = FakeDisk.new(), Process = FakeProcess.new()

fn top_of(entries: [Str]) -> io.Folder {
  drives.build(entries)
  io.Folder.open_to_edit("d")
}

fn mode_of(top: io.Folder, path: Str) -> Int? { file_details.metadata_in(top, path)?.mode }

test "a new batch comes after the highest number, whatever has that name" {
  (planted, expected) = each(
    ("d/.hollow/notes", "10"),
    ("d/.hollow/010/", "10"),
    ("d/.hollow/10/", "11"),
    ("d/.hollow/199", "200"),
    ("d/.hollow/12 -> ../../outside", "13"),
    ("d/.hollow/99999999999999999999/", "100000000000000000000"),
  )
  expect create(top_of(["d/.hollow/9/", planted]), ["a"]).number == expected
}

test "a branch goes into its slot and comes back, and nothing is left of the batch" {
  top = top_of(["d/a/b/Thumbs.db"])
  batch = create(top, ["c", "a/b"])
  batch.take_in(top, 1)
  tidy(top, "1")
  expect batch.holds(1) and not batch.holds(0) and not top.exists("a/b")
  inodes = ["", "a"].map(path => top.stat(path)?.inode else panic("it's there"))
  expect top.read_text(".hollow/1/old-paths.json")
    == `{"paths":["c","a/b"],"origins":[{"inode":` + "{inodes[0]}},\{\"inode\":{inodes[1]}}]}"

  batch.put_straight_back(top, 1)
  tidy(top, "1")
  expect top.exists("a/b/Thumbs.db") and top.list_names() == ["a"]
}

test "a batch is private, and .hollow is as open as the folder that it's in" {
  top = top_of(["d/"])
  mode = each(0o700, 0o2775, 0o1777)
  drives.set_mode("d", mode)
  _ = create(top, ["a"])
  expect mode_of(top, ".hollow") == mode
    and mode_of(top, ".hollow/1").map(it => it & 0o777) == 0o700
}

test "a drive that can't keep a batch private gets none" {
  top = top_of(["d/a/"])
  Fs.fixed_mode = 0o755
  expect create(top, ["a"]) fails NotPrivate {}
  expect top.list_names() == ["a"]
}

test "a .hollow that isn't a real folder is refused" {
  top = top_of(["d/a/", "outside/", each("d/.hollow", "d/.hollow|", "d/.hollow -> ../outside")])
  expect create(top, ["a"]) fails io.Error { reason: :not_folder, .. }
  expect io.list_names("outside").is_empty()
}

test "a batch with anything else in it isn't removed" {
  top = top_of(["d/"])
  _ = create(top, ["a"])
  drives.build([each("d/.hollow/1/notes", "d/.hollow/1/branches/notes")])
  tidy(top, "1")
  expect top.exists(".hollow/1/old-paths.json") and top.exists(".hollow/1/branches")
}

// The lock doesn't reach other machines on some network drives.
test "a batch that another run removes while it's being filled takes no branch" {
  top = top_of(["d/a/"])
  batch = create(top, ["a"])
  tidy(top, "1")
  _ = create(top, ["b"])
  expect batch.take_in(top, 0) fails io.Error { reason: :missing, .. }
  expect top.exists("a")
}
