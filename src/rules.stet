// The list that a user can edit. default.rules describes its format.
import glob { Pattern }
import unicode

const default_bytes: [u8] = embed "default.rules"

// Cleared branches are held in a folder of this name, which every list of rules keeps.
pub const holding_name: Str = ".hollow"

pub type Rules {
  litter_files: List<Pattern> = [],
  litter_folders: List<Pattern> = [],
  markers: List<Pattern> = [],
  kept_folders: List<Pattern> = [],
  pub readonly layouts: List<Layout> = [],
  series_words: Map<Text, SeriesWord> = Map(),
  series_count: Int = 0,
}

// The patterns of one keep-with rule.
pub type Layout = List<Part> where it.size > 0
pub type Part { pattern: Pattern, is_folder: Bool }

pub data SeriesWord { series: Int, position: Int, is_weekday: Bool }

pub data InvalidRule { line_number: Int, message: Text }

pub fn default_text() -> Str { default_bytes.utf8() else panic("default.rules is UTF-8") }

pub fn defaults() -> Rules {
  parse(default_text()) catch _ { panic("default.rules is valid") }
}

pub fn parse(text: Str) -> Rules {
  var rules = Rules {}
  for index, untrimmed in text.trim_prefix("\u{feff}").lines() {
    line = untrimmed.trim()
    if line.is_empty() or line.starts_with("#") { continue }
    rules.add(line) catch e {
      fail InvalidRule { line_number: index + 1, message: e.message }
    }
  }

  rules
}

pub fn Rules.is_litter(self, name: Str) -> Bool { any_matches(@litter_files, name) }
pub fn Rules.is_cache(self, name: Str) -> Bool { any_matches(@litter_folders, name) }
pub fn Rules.is_marker(self, name: Str) -> Bool { any_matches(@markers, name) }

pub fn Rules.keeps_folder(self, name: Str) -> Bool {
  name == holding_name or any_matches(@kept_folders, name)
}

pub fn Part.matches(self, name: Str, is_folder: Bool) -> Bool {
  is_folder == @is_folder and @pattern.matches(unicode.nfc(name))
}

// `key` is a word's `unicode.name_key`.
pub fn Rules.series_word(self, key: Str) -> SeriesWord? { @series_words.get(key) }

// The vowel signs of Hindi and Thai, among others, are marks and not letters.
pub fn continues_word(char: Char) -> Bool {
  unicode.is_letter(char)
    or unicode.category(char) is :nonspacing_mark | :spacing_mark | :enclosing_mark
}

// Names and patterns are both composed, since a Mac may write ü as a u and a separate accent.
fn any_matches(patterns: [Pattern], name: Str) -> Bool {
  composed = unicode.nfc(name)
  patterns.any(pattern => pattern.matches(composed))
}

type Mistake { message: Text }

fn Rules.add(edit self, line: Str) {
  verb = line.words().first() else panic("the line isn't blank")
  rest = line.trim_prefix(verb).trim()
  match verb {
    "litter" if rest.ends_with("/") => @litter_folders.push(parse_pattern(rest))
    "litter" => @litter_files.push(parse_pattern(rest))
    "keep" if rest.ends_with("/") => @kept_folders.push(parse_pattern(rest))
    "keep" => @markers.push(parse_pattern(rest))
    "keep-with" => @layouts.push(parse_layout(rest))
    "series" => @add_series(rest)
    else => fail Mistake { message: "a rule begins with litter, keep, keep-with or series" }
  }
}

fn Rules.add_series(edit self, members: Str) {
  size = members.words().count()
  if size < 2 { fail Mistake { message: "a series needs two words or more" } }

  for position, spellings in members.words().list() {
    word = SeriesWord { series: @series_count, position, is_weekday: size == 7 }
    for spelling in spellings.split(',') {
      key = unicode.name_key(spelling)
      if not is_word(key) {
        fail Mistake { message: "a series has words of letters, with no space after a comma" }
      }

      if @series_words.get_or_insert(key, word) != word {
        fail Mistake { message: "{key} already has a place in a series" }
      }
    }
  }

  @series_count += 1
}

fn is_word(text: Str) -> Bool {
  [first, ..] = text.char_list() else return false
  unicode.is_letter(first) and text.chars.all(char => continues_word(char))
}

fn parse_layout(patterns: Str) -> Layout {
  var parts = List<Part>()
  for text in patterns.words() {
    parts.push(Part { pattern: parse_pattern(text), is_folder: text.ends_with("/") })
  }

  Layout.of(parts) else fail Mistake { message: "the pattern is missing" }
}

fn parse_pattern(text: Str) -> Pattern {
  name = text.trim_suffix("/")
  if name.is_empty() { fail Mistake { message: "the pattern is missing" } }
  if name.has('/') {
    fail Mistake { message: "a pattern matches one name, and not a path" }
  }

  Pattern.read(unicode.nfc(name), glob.Options { ignore_case: true }) catch e {
    fail Mistake { message: e.kind.message }
  }
}
