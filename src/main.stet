// hollow [OPTIONS] [FOLDER]
part proofs/main

import cli
import io
import settings
import ./batches
import ./branches { Branch, Findings, is_listed }
import ./causes
import ./clearing
import ./config
import ./holding
import ./layouts
import ./meanings
import ./old_paths
import ./report { Report }
import ./restoring
import ./rules { Rules }
import ./survey { Survey }
import ./tidying
import ./tree { Tree }

type MinClicks = Int where 1 <= it <= 1_000_000

// Lists the branches of a folder that have nothing inside, with the most pointless clicks first.
data Options {
  folder: cli.File?,       // the folder to survey, by default the current one
  min_clicks: MinClicks?,  // leave out the branches that offer fewer than N clicks
  spared: Bool,            // also list the folders that were spared, and why
  null: Bool,              // print only the exact paths, each ended by a zero byte
  clear: Bool,             // move the listed branches into a new batch in FOLDER/.hollow
  held: Bool,              // list the cleared branches that can be put back
  undo: Bool,              // put back the newest batch
  restore: cli.File?,      // put back each branch that was at this path, below it or around it
  anyway: Bool,            // go on after an incomplete survey, or put back into another folder
  rules: cli.File?,        // use this list of rules, and not ~/.config/hollow/rules
  default_rules: Bool,     // print the built-in rules, to start your own list from
}
  where min_clicks is none or not (held or undo or restore is not none),
    "--min-clicks can't be used with --held, --undo or --restore",
    not (null and spared), "--null can't be used with --spared",
    null or clear or undo or restore is not none or not anyway,
    "--anyway can only be used with --null, --clear, --undo or --restore",
    [clear, held, undo, restore is not none, null or spared or default_rules].count(
      is_given => is_given
    ) <= 1,
    "--clear, --held, --undo and --restore can't be used with each other, -0, --spared or --default-rules"

Options is cli.Cli {
  folder as "FOLDER",
  min_clicks as "--min-clicks N",
  null as "-0 --null",
  restore as "--restore PATH",
  rules as "--rules FILE"
}

fn Options.top_path(self) -> Path { @folder?.path() else "." }
fn Options.report(self) -> Report { Report { top_name: @folder?.text() else "." } }
fn Options.load_rules(self) -> Rules { config.load_rules(@rules?.path()) }
fn Options.puts_back(self) -> Bool { @undo or @restore is not none }

spec fn Options.admits(self, listed: [Branch]) -> Bool {
  every branch in listed { branch.clicks >= (@min_clicks else 1) }
}

table Outcome | exit_code: u8 {
  complete    | 0
  incomplete  | 1
  failed      | 2
}

fn Outcome.of(is_complete: Bool) -> Outcome {
  if is_complete { :complete } else { :incomplete }
}

fn main() -> u8 {
  // In any format, the exit code tells a script whether the survey was complete.
  claim survey.run never failed or result == 2
  claim every survey.run() returned surveyed { surveyed.problems.is_empty() or result is 1 | 2 }
  claim clearing.run called or every survey.run() returned surveyed {
    result == 2 or result == if surveyed.problems.is_empty() { 0 } else { 1 }
  }

  // Without --clear, --undo or --restore, nothing on the drive changes.
  claim never uses files except [files.read, clear, put_back]
  claim before put_back(_) {
    any cli.read<Options>(_, _, _, _, _) returned options {
      options.undo or options.restore is not none
    }
  }

  claim before clear(_) {
    any cli.read<Options>(_, _, _, _, _) returned options { options.clear }
  }

  claim never uses programs

  // Only FOLDER is opened for changes. Each is made through an open folder, which follows no link.
  // Nothing is replaced, and all that's removed is an empty folder or a batch's own index.
  claim never uses files except [
    files.read,
    io.Folder.open_to_edit,
    io.Folder.lock,
    io.Folder.make_folders,
    io.Folder.rename_new,
    io.Folder.remove_folder_if_empty,
    io.Folder.sync,
    io.Folder.sync_all,
    holding.make,
    old_paths.Index.save,
    tidying.remove_index_if_unused,
  ]

  claim before io.Folder.open_to_edit(opened) {
    any cli.read<Options>(_, _, _, _, _) returned options { identical(opened, options.top_path()) }
  }

  // There's no way into a batch but the one that looks at the branch.
  claim never uses io.Folder.rename_new except [
    batches.Batch.take_in,
    batches.Batch.put_back,
    batches.Batch.put_straight_back,
  ]

  claim never uses batches.Batch.take_in except [clearing.Clearer.clear]

  // Undoing and restoring have to be sure of a branch's folder, unless the user says otherwise.
  claim before batches.Batch.put_back(_, _, _, anyway) {
    not anyway or any cli.read<Options>(_, _, _, _, _) returned options {
      options.puts_back() and options.anyway
    }
  }

  claim never uses batches.Batch.put_straight_back except [clearing.run]
  claim before batches.Batch.put_straight_back(_, _, _) {
    any cli.read<Options>(_, _, _, _, _) returned options { not options.puts_back() }
  }

  // An incomplete survey is only cleared if the user says so.
  claim before clearing.run(_, surveyed, _, _) {
    surveyed.problems.is_empty()
      or any cli.read<Options>(_, _, _, _, _) returned options { options.anyway }
  }

  options = cli.read<Options>("hollow") catch e { return cli.report(e) }
  outcome = run(options) catch e {
    warn(match e {
      io.Error(cause) => cause.unquoted()
      settings.Invalid(cause) => "{cause}"
      config.BrokenLink(link) => "can't look for your rules, since the link {link.path} is broken"
      config.InvalidList(list) => "{list.path}:{list.rule.line_number}: {list.rule.message}"
      batches.NotPrivate(_) => "nothing was cleared, since this drive can't keep a batch private"
    })

    Outcome.failed
  }

  outcome.exit_code
}

// Chooses the mode.
fn run(options: Options) -> Outcome {
  claim if succeeds and not (options.default_rules or options.held or options.puts_back()) {
    survey.run returned _
  }

  // A pipe ignores the exit code, so it gets nothing until a survey is known to be complete, unless
  // the user says so.
  claim before io.with_stdout(_) {
    options.default_rules
      or not options.null
      or options.anyway
      or any survey.run() returned surveyed { surveyed.problems.is_empty() }
  }

  claim never uses Stdout except [io.with_stdout]

  // A branch with fewer clicks than the user asked for is never printed or cleared.
  claim before Report.ranking(_, _, listed, _) { options.admits(listed) }
  claim before Report.exact_paths(_, _, listed) { options.admits(listed) }
  claim before clearing.run(_, _, listed, _) { options.admits(listed) }

  // Nor is the minimum ever higher than that, or than 1 without the option.
  claim before examine(_, _, minimum) { minimum == (options.min_clicks else 1) }

  if options.default_rules {
    show_default_rules()
  } else if options.held {
    show_held(options)
  } else if options.puts_back() {
    put_back(options)
  } else if options.clear {
    clear(options)
  } else {
    show_branches(options)
  }
}

fn show_default_rules() -> Outcome {
  print(rules.default_text())
  :complete
}

fn show_branches(options: Options) -> Outcome {
  (surveyed, _) = survey_and_print(options, options.load_rules())
  Outcome.of(surveyed.is_complete())
}

fn clear(options: Options) -> Outcome {
  // What's handed over to be cleared is just what this run's survey lists.
  claim before clearing.run(_, given, listed, _) {
    any examine(_, _, _) returned examined {
      identical(given, examined.0) and listed == examined.1.branches
    }
  }

  chosen_rules = options.load_rules()
  (top, _lock) = holding.lock(options.top_path())
  (surveyed, findings) = survey_and_print(options, chosen_rules)
  if not surveyed.is_complete() and not options.anyway {
    warn("nothing was cleared, since the survey is incomplete; --anyway clears what's listed")
    return :incomplete
  }

  if findings.branches.is_empty() { return Outcome.of(surveyed.is_complete()) }

  done = clearing.run(top, surveyed, findings.branches, chosen_rules)
  report = options.report()
  warnings = report.clearing_warnings(done)
  for warning in warnings { warn(warning) }
  if done.count > 0 { print(report.cleared(done)) }
  Outcome.of(surveyed.is_complete() and warnings.is_empty())
}

fn show_held(options: Options) -> Outcome {
  listing = restoring.list(holding.view(options.top_path()))
  report = options.report()
  for skipped in listing.skipped { warn(report.skipped(skipped)) }
  print(report.held(listing))
  Outcome.of(listing.is_complete())
}

// Carries out --undo or --restore.
fn put_back(options: Options) -> Outcome {
  path = options.top_path()
  (top, _lock) = holding.lock(path)
  done = if options.restore is some(wanted) {
    restoring.restore(top, path, wanted.text(), options.anyway)
  } else {
    restoring.undo(top, options.anyway)
  }

  report = options.report()
  for warning in report.restoring_warnings(done) { warn(warning) }
  if not done.has_found_any() {
    warn("there's nothing to put back")
    return :failed
  }

  print(report.returned(done))
  Outcome.of(done.is_complete())
}

// Surveys FOLDER, names each problem, and prints the findings in the format that was asked for.
fn survey_and_print(options: Options, chosen_rules: Rules) -> (Survey, Findings) {
  (surveyed, findings) = examine(options.top_path(), chosen_rules, options.min_clicks else 1)
  report = options.report()
  for problem in surveyed.problems { warn(report.warning(problem)) }
  if not options.null {
    print(report.ranking(surveyed.tree, findings.branches, findings.small_count))
    if options.spared { print(report.spared(surveyed.tree, findings.reasons)) }
  } else if surveyed.is_complete() or options.anyway {
    print(report.exact_paths(surveyed.tree, findings.branches))
  } else {
    warn("the paths were held back, since the survey is incomplete; --anyway prints them")
  }

  (surveyed, findings)
}

fn examine(path: Path, chosen_rules: Rules, min_clicks: Int) -> (Survey, Findings) {
  // Nothing of mine is in a listed branch: each entry there but a folder is a file or a link that a
  // litter rule covers, and none is a keep marker.
  claim if succeeds {
    (surveyed, findings) = result
    every file in surveyed.files {
      if is_listed(surveyed.tree, findings.branches, file.holder) {
        is_covered = chosen_rules.is_litter(file.name)
          or meanings.is_in_cache(surveyed.tree, file.holder, chosen_rules)
        is_covered and (file.kind is :file | :link) and not chosen_rules.is_marker(file.name)
      }
    }
  }

  // Nor is a folder that a keep rule names, or a .hollow.
  claim if succeeds {
    (surveyed, findings) = result
    every id, folder in surveyed.tree.folders {
      if is_listed(surveyed.tree, findings.branches, id) {
        not chosen_rules.keeps_folder(folder.name) and folder.name != ".hollow"
      }
    }
  }

  // Nothing in or below a folder that a keep-with rule covers is listed, nor is any folder above
  // it.
  claim if succeeds {
    (surveyed, findings) = result
    every kept in 0..surveyed.tree.folders.size {
      every id in 0..surveyed.tree.folders.size {
        if layouts.is_covered(chosen_rules.layouts, surveyed.met, kept)
            and (surveyed.tree.is_within(id, kept) or surveyed.tree.is_within(kept, id)) {
          not is_listed(surveyed.tree, findings.branches, id)
        }
      }
    }
  }

  // What couldn't be read is in no listed branch.
  claim if succeeds {
    (surveyed, findings) = result
    every id in surveyed.unread { not is_listed(surveyed.tree, findings.branches, id) }
  }

  // These are the findings for the user's own rules, so all that `branches.find` claims holds of
  // them.
  claim if succeeds {
    identical(result.1, branches.find(result.0.tree, chosen_rules, min_clicks))
  }

  surveyed = survey.run(path, chosen_rules)
  findings = branches.find(surveyed.tree, chosen_rules, min_clicks)
  prove every id, folder in surveyed.tree.folders {
    folder.facts.is_cache == meanings.is_in_cache(surveyed.tree, id, chosen_rules)
  }

  prove every kept, folder in surveyed.tree.folders {
    every id in 0..surveyed.tree.folders.size {
      if folder.facts.is_kept_by_rule
          and (surveyed.tree.is_within(id, kept) or surveyed.tree.is_within(kept, id)) {
        not is_listed(surveyed.tree, findings.branches, id)
      }
    }
  } by {
    kept_whole(surveyed.tree, id, kept, chosen_rules)
    within_outer(surveyed.tree, kept, id)
  }

  (surveyed, findings)
}

fn print(output: [u8]) { io.with_stdout(add => add(output)) }
fn warn(message: Str) { io.print_error("hollow: {message}") }
