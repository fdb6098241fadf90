import system { FakeDisk }
import unix { FileInfo }
import ./drives

with Fs, Disk, FileInfo, FileControl = FakeDisk.new()

fn obstacle(is_cache: Bool = false) -> Obstacle? {
  with FileInfo = drives.WithheldNames {} {
    check(io.Folder.open_to_read("b"), is_cache, rules.defaults()) catch Obstacle(found) {
      return found
    }
  }

  none
}

test "folders and litter are no obstacle" {
  drives.build(["b/a/Thumbs.db", "b/a/cur/", "b/new/", "b/tmp/", "b/@eaDir/c/x", "b/._x -> a"])
  expect obstacle() is none
}

test "any other file is one, even just after a cache" {
  (entry, path) = each(
    ("b/a/file", "a/file"),
    ("b/link -> a", "link"),
    ("b/Thumbs.db|", "Thumbs.db"),
    ("b/@eaDir/.keep", "@eaDir/.keep"),
    ("b/@eaDir/pipe|", "@eaDir/pipe"),
  )
  drives.build(["b/@eaDir/c/", entry])
  expect obstacle() == :entry(path)
}

test "a branch may be a cache itself" {
  drives.build(["b/a/small.jpg"])
  expect obstacle(is_cache: true) is none
}

test "a folder that a survey would keep is an obstacle" {
  drives.build(["b/a/cur/", "b/a/new/x/", "b/c/"])
  path = each("a/.git", ".hollow", "a/tmp")
  drives.build(["b/{path}/"])
  expect obstacle() == :entry(path)
}

test "so is another disk" {
  drives.build(["b/a/"])
  Fs.mount("b/a")
  expect obstacle() == :entry("a")
}

test "so is a part that can't be read" {
  drives.build(["b/a/Thumbs.db"])
  path = each("a", "a/Thumbs.db")
  drives.set_mode("b/{path}", 0)
  expect obstacle() == :unreadable(path, :denied)
}

test "so is a part that's listed but can't be looked up, wherever it is" {
  holder = each("", "a/", "a/c/", "@eaDir/")
  (name, rest) = each(("0", "?/file"), ("z", "??/file"), ("Thumbs.db", "?"), ("Thumbs.db", "??"))
  drives.build(["b/a/c/", "b/e/", "b/{holder}{name}{rest}"])
  expect obstacle() == :unreadable(holder + name, :missing)
}

test "whichever call fails, content isn't passed" {
  drives.build(["b/a/Thumbs.db", "b/c/e/file"])
  branch = io.Folder.open_to_read("b")
  Fs.failing_calls = [each(0..40)]
  expect check(branch, false, rules.defaults()) fails _
}
