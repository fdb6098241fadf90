test "the defaults know desktop litter, in any case" {
  expect defaults().is_litter(each("Thumbs.db", "THUMBS.DB", ".DS_Store", "._a.jpg", "Icon\r"))
}

test "a name that only resembles litter is content" {
  expect not defaults().is_litter(each("Thumbs.db.bak", "my Thumbs.db", "Icons", "_a", "@eaDir"))
}

test "a rule is for files or for folders, and not both" {
  rules = parse("litter a\nlitter b/")
  expect rules.is_litter("a") and not rules.is_cache("a")
  expect rules.is_cache("b") and not rules.is_litter("b")
}

test "a list that was saved on Windows can be read" {
  rules = parse("\u{feff}# Ours\r\n\r\n  litter\tCopy of *.tmp \r\n")
  expect rules.is_litter("Copy of a.tmp")
}

test "a mistake is refused with its line" {
  line = each("Thumbs.db", "litter", "litter /", "litter a/b", "litter a//", `litter a\`)
  expect parse("# Ours\n{line}") fails InvalidRule { line_number: 2, .. }
}

test "a keep-with rule is refused unless it has patterns, and each is valid" {
  patterns = each("", " \t", " /", " a b/c", " a// b", ` a\ b`)
  expect parse("# Ours\nkeep-with{patterns}") fails InvalidRule { line_number: 2, .. }
}

test "a series that could never match, or is ambiguous, is refused" {
  text = each("series a", "series a, b", "series q1 q2", "series a A", "series a b\nseries a c")
  expect parse(text) fails InvalidRule { .. }
}

// Returns each kind of rule that matches the name.
fn roles(rules: Rules, name: Str) -> List<Text> {
  var found = List<Text>()
  if rules.is_litter(name) { found.push("litter") }
  if rules.is_cache(name) { found.push("cache") }
  if rules.is_marker(name) { found.push("marker") }
  if rules.keeps_folder(name) { found.push("kept") }
  found
}

// These have a name for each built-in rule.
const litter_names: List<Text> = [
  "Thumbs.db", "ehthumbs.db", "ehthumbs_vista.db", "desktop.ini", ".DS_Store", "._a.jpg",
  ".localized", "Icon\r", ".directory", ".Parent",
]

const cache_names: List<Text> = [".thumbnails", "@eaDir", ".@__thumb"]

const marker_names: List<Text> = [
  ".keep", ".keepme", ".keep_sys-apps_baselayout-0", ".gitkeep", ".hgkeep", ".placeholder",
]

const kept_names: List<Text> = [
  ".git", ".hg", ".svn", ".stfolder", ".snapshot", ".snapshots", ".Trash", ".Trash-1000",
  "lost+found",
]

test "each built-in rule gives its name one role, in any case" {
  rules = defaults()
  (role, names) = each(
    ("litter", litter_names),
    ("cache", cache_names),
    ("marker", marker_names),
    ("kept", kept_names),
  )
  for name in names {
    for spelling in [Text(name), name.lower_ascii(), name.upper_ascii()] {
      expect (spelling, roles(rules, spelling)) == (spelling, [role])
    }
  }
}

test "a bare repository is kept too" { expect roles(defaults(), "project.git") == ["kept"] }

// Whatever these rules match may be removed, so a new or wider one has to be written here too.
test "there are no other built-in litter rules" {
  expect default_text().lines().filter_map(line => line.trim().strip_prefix("litter")).join(",")
    == " Thumbs.db, ehthumbs.db, ehthumbs_vista.db, desktop.ini, .DS_Store, ._*, .localized,"
      + " Icon[[:cntrl:]], .directory, .Parent, .thumbnails/, @eaDir/, .@__thumb/"
}

test "there are no other built-in keep rules" {
  rules = defaults()
  expect rules.markers.size == marker_names.size and rules.kept_folders.size == kept_names.size
  expect rules.layouts.size == 2
}

test "a built-in rule matches a whole name, and not a part of one" {
  rules = defaults()
  for name in litter_names + cache_names + marker_names + kept_names {
    is_open_ended = ["._", ".keep_", ".Trash-"].any(start => name.starts_with(start))
    if not is_open_ended { expect (name, roles(rules, "{name}.odt")) == (name, []) }
    if name != ".git" { expect (name, roles(rules, "my {name}")) == (name, []) }
  }
}

test "the built-in series are the months and the weekdays, in order" {
  months = "january february march april may june july august september october november december"
  weekdays = "monday tuesday wednesday thursday friday saturday sunday"
  var expected =
    Map.of_pairs([(Text("sept"), SeriesWord { series: 0, position: 8, is_weekday: false })])
  for series, words in [months, weekdays] {
    for position, word in words.words().list() {
      expected[word] = SeriesWord { series, position, is_weekday: words == weekdays }
      expected[word.first_bytes(3)] = SeriesWord { series, position, is_weekday: words == weekdays }
    }
  }

  expect defaults().series_words == expected
}

// A Mac may write ü as a u and a separate accent. The two spellings look the same.
test "a rule matches a name however either spells its accents" {
  pattern = each("Entw\u{fc}rfe", "Entwu\u{308}rfe", "Entw?rfe", "*[a\u{308}u\u{308}]rfe")
  rules = parse("litter {pattern}\nlitter {pattern}/\nkeep {pattern}\nkeep {pattern}/")
  name = each("Entw\u{fc}rfe", "Entwu\u{308}rfe")
  expect roles(rules, name) == ["litter", "cache", "marker", "kept"]
  expect parse("keep-with {pattern}").layouts[0][0].matches(name, is_folder: false)
}

test "an accent still makes another name" {
  expect roles(parse("litter u*\nlitter a\u{308}"), each("\u{fc}", "u\u{308}", "a")).is_empty()
}
