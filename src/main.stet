// hollow [OPTIONS] FOLDER
import cli
import io
import ./branches
import ./report { Report }
import ./rules
import ./survey

// Lists the branches of a folder that have nothing inside, with the most pointless clicks first.
data Options {
  folder: cli.File,  // the folder to survey
}

Options is cli.Cli { folder as "FOLDER" }

table Outcome | exit_code: u8 {
  complete    | 0
  incomplete  | 1
  failed      | 2
}

fn main() -> u8 {
  options = cli.read<Options>("hollow") catch e { return cli.report(e) }
  outcome = run(options) catch e {
    warn(e.unquoted())
    Outcome.failed
  }

  outcome.exit_code
}

fn run(options: Options) -> Outcome {
  surveyed = survey.run(options.folder.path(), rules.defaults())
  findings = branches.find(surveyed.tree)
  report = Report { top_name: options.folder.text(), tree: surveyed.tree }

  for problem in surveyed.problems { warn(report.warning(problem)) }
  io.with_stdout(add => add(report.ranking(findings.branches)))
  if surveyed.problems.is_empty() { :complete } else { :incomplete }
}

fn warn(message: Str) { io.print_error("hollow: {message}") }
