// Nothing is lost if a run is killed, meets a failure or has a rival.
import io
import server/scenarios { check_concurrent, run_command }
import ../main {
  Change, build, clear_in_turn, is_there, on_disk, paths_in, run_and_kill, with_drive,
}

// Runs the scene on a drive that has two held branches and two more to clear. Then everything has
// to come back, with no trace of a batch.
fn check_nothing_is_lost(scene: fn()) {
  with_drive(["d/w/file"], () => {
    clear_in_turn([["d/a/x/Thumbs.db", "d/w/b/Thumbs.db"]])
    build(["d/c/y/Thumbs.db", "d/w/e/Thumbs.db"])
    on_disk(() => io.sync_tree("."))
    scene()

    // A simulation may cut the power after any command, so look at the drive just before each.
    all = ["d/a", "d/c", "d/w/b", "d/w/e"]
    away = all.filter(branch => not is_there(branch))
    held = run_command("d --held")
    expect held.exit_code == 0
      and all.filter(branch => held.stdout.contains("  {branch}\n")) == away

    exit_code = if all.all(branch => is_there(branch)) { 2 } else { 0 }
    expect run_command("d --restore d").exit_code == exit_code
    expect paths_in("d") == [
      "a", "a/x", "a/x/Thumbs.db", "c", "c/y", "c/y/Thumbs.db",
      "w", "w/b", "w/b/Thumbs.db", "w/e", "w/e/Thumbs.db", "w/file",
    ]
  })
}

test "whenever a run is killed, nothing is lost" with scenarios {
  set_time_limit(120s)
  check_nothing_is_lost(() => {
    (change, operations) = each((Change.clear, 220), (Change.undo, 100))
    run_and_kill(change.arguments, operations)
  })
}

test "whatever fails, even the power or the disk, nothing is lost" with scenarios {
  set_time_limit(120s)
  check_nothing_is_lost(() => {
    change = each(Change.all)
    simulate(() => _ = run_command(change.arguments))
  })
}

test "two runs at once act as if one came after the other" with scenarios {
  set_time_limit(120s)
  check_nothing_is_lost(() => {
    (first, second) = each(
      (Change.clear, Change.clear),
      (Change.clear, Change.undo),
      (Change.undo, Change.clear),
      (Change.restore, Change.undo),
    )
    check_concurrent(first.arguments, second.arguments, reads: ["d --held", "d"])
  })
}
