import file_details
import system { FakeDisk }
import unix { FakeProcess }
import ./drives

with Fs, Disk, FileInfo, FileControl = FakeDisk.new(), Process = FakeProcess.new()

// Surveys d, has someone else make a change, and then clears what was listed.
fn clear_after(change: fn() fails io.Error) -> Clearing {
  surveyed = survey.run("d", rules.defaults())
  change()
  listed = branches.find(surveyed.tree, rules.defaults()).branches
  run(io.Folder.open_to_edit("d"), surveyed, listed, rules.defaults())
}

fn causes(done: Clearing) -> List<(Text, Cause)> {
  done.left.map(left => (Text(left.path), left.cause))
}

test "a branch that has gained a file is left, and the rest are cleared" {
  drives.build(["d/a/b/", "d/c/", "d/e/"])
  done = clear_after(() => drives.build(["d/a/b/thesis.odt", "d/c/new/Thumbs.db"]))
  expect causes(done) == [("a", :obstacle(:entry("b/thesis.odt")))] and done.count == 2
  expect io.list_names("d") == [".hollow", "a"] and io.exists("d/a/b/thesis.odt")
}

test "a link that has taken the place of a branch, or of its parent, isn't followed" {
  drives.build(["d/a/file", "d/a/b/", "outside/b/"])
  replaced = each("d/a", "d/a/b")
  done = clear_after(() => {
    io.rename(system.any_path(replaced), "aside")
    drives.build(["{replaced} -> /here/outside"])
  })

  expect causes(done) == [("a/b", :obstacle(:unreadable("", :link)))]
  expect io.exists("outside/b") and not io.exists("d/.hollow")
}

test "what the links in a left branch need is left too, whichever is moved first" {
  (first, second, third) = each(("a", "b", "c"), ("c", "b", "a"), ("b", "c", "a"))
  drives.build([
    "d/{first}/._x -> ../{second}",
    "d/{second}/._y -> ../{third}",
    "d/{third}/",
    "d/e/",
  ])
  is_locked = each(false, true)
  done = clear_after(() => {
    if is_locked { drives.set_mode("d/{first}", 0) } else { drives.build(["d/{first}/file"]) }
  })

  expect causes(done).has((second, :needed("{first}/._x")))
  expect causes(done).has((third, :needed("{second}/._y")))
  expect io.list_names("d") == [".hollow", "a", "b", "c"] and done.count == 1
}

test "a link that's new since the survey keeps what it needs, by any route" {
  drives.build(["d/p/file", "d/p/a/._on -> ..", "d/p/b/", "d/p/c/", "d/p/z/"])
  link = each(
    "d/p/z/link -> ../a/._on/b",
    "d/p/z/link -> /here/d/p/a/../b",
    "d/p/z/new/link -> ../../a/._on/b",
  )
  done = clear_after(() => drives.build([link]))
  expect done.left.map(left => Text(left.path)) == ["p/a", "p/b", "p/z"] and done.count == 1
  expect file_details.metadata(system.any_path(link.cut(' ').0), follow: true) is not none
}

test "whichever call fails, each branch is in its place or in its slot, and the result says which" {
  drives.build(["d/a/Thumbs.db", "d/b/Thumbs.db", "d/b/._link -> ../a"])
  failing = each(0..=200)
  done = clear_after(() => { Fs.failing_calls = [failing] }) catch _ {
    expect io.exists("d/a/Thumbs.db") and io.exists("d/b/Thumbs.db")
    return
  }

  if failing == 200 { expect not Fs.failing_calls.is_empty() }  // So no call was left out.
  Fs.failing_calls = []
  for slot, name in ["a", "b"] {
    is_left = done.left.any(left => left.path == name and left.stuck is none)
    expect io.exists("d/{name}/Thumbs.db") == is_left
    expect io.exists("d/.hollow/1/branches/{slot}/Thumbs.db") == not is_left
  }

  expect io.exists("d/a") or not io.exists("d/b")
}

test "nothing is cleared from a folder that isn't the one that was surveyed" {
  drives.build(["d/inbox/", "other/.keep", "other/inbox/"])
  surveyed = survey.run("d", rules.defaults())
  listed = branches.find(surveyed.tree, rules.defaults()).branches
  other = io.Folder.open_to_edit("other")
  expect run(other, surveyed, listed, rules.defaults()) fails io.Error { reason: :changed, .. }
  expect io.list_names("other") == [".keep", "inbox"]
}
