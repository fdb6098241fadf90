// The list that a user can edit. default.rules describes its format.
import glob { Pattern }

const default_bytes: [u8] = embed "default.rules"

pub type Rules {
  litter_files: List<Pattern> = [],
  litter_folders: List<Pattern> = [],
  markers: List<Pattern> = [],
  kept_folders: List<Pattern> = [],
}

pub data InvalidRule { line_number: Int, message: Text }

pub fn default_text() -> Str { default_bytes.utf8() else panic("default.rules is UTF-8") }

pub fn defaults() -> Rules {
  parse(default_text()) catch _ { panic("default.rules is valid") }
}

pub fn parse(text: Str) -> Rules {
  var rules = Rules {}
  for index, untrimmed in text.trim_prefix("\u{feff}").lines() {
    line = untrimmed.trim()
    if line.is_empty() or line.starts_with("#") { continue }
    rules.add(line) catch e {
      fail InvalidRule { line_number: index + 1, message: e.message }
    }
  }

  rules
}

pub fn Rules.is_litter(self, name: Str) -> Bool { any_matches(@litter_files, name) }
pub fn Rules.is_cache(self, name: Str) -> Bool { any_matches(@litter_folders, name) }
pub fn Rules.is_marker(self, name: Str) -> Bool { any_matches(@markers, name) }
pub fn Rules.keeps_folder(self, name: Str) -> Bool { any_matches(@kept_folders, name) }

fn any_matches(patterns: [Pattern], name: Str) -> Bool {
  patterns.any(pattern => pattern.matches(name))
}

type Mistake { message: Text }

fn Rules.add(edit self, line: Str) {
  verb = line.words().first() else panic("the line isn't blank")
  rest = line.trim_prefix(verb).trim()
  match verb {
    "litter" if rest.ends_with("/") => @litter_folders.push(parse_pattern(rest))
    "litter" => @litter_files.push(parse_pattern(rest))
    "keep" if rest.ends_with("/") => @kept_folders.push(parse_pattern(rest))
    "keep" => @markers.push(parse_pattern(rest))
    else => fail Mistake { message: "a rule begins with litter or keep" }
  }
}

fn parse_pattern(text: Str) -> Pattern {
  name = text.trim_suffix("/")
  if name.is_empty() { fail Mistake { message: "the pattern is missing" } }
  if name.has('/') {
    fail Mistake { message: "a pattern matches one name, and not a path" }
  }

  Pattern.read(name, glob.Options { ignore_case: true }) catch e {
    fail Mistake { message: e.kind.message }
  }
}
