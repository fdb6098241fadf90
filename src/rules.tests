test "the defaults know desktop litter, in any case" {
  expect defaults().is_litter(each("Thumbs.db", "THUMBS.DB", ".DS_Store", "._a.jpg", "Icon\r"))
}

test "a name that only resembles litter is content" {
  expect not defaults().is_litter(each("Thumbs.db.bak", "my Thumbs.db", "Icons", "_a", "@eaDir"))
}

test "a rule is for files or for folders, and not both" {
  rules = parse("litter a\nlitter b/")
  expect rules.is_litter("a") and not rules.is_cache("a")
  expect rules.is_cache("b") and not rules.is_litter("b")
}

test "a list that was saved on Windows can be read" {
  rules = parse("\u{feff}# Ours\r\n\r\n  litter\tCopy of *.tmp \r\n")
  expect rules.is_litter("Copy of a.tmp")
}

test "a mistake is refused with its line" {
  line = each("Thumbs.db", "litter", "litter /", "litter a/b", "litter a//", `litter a\`)
  expect parse("# Ours\n{line}") fails InvalidRule { line_number: 2, .. }
}

test "a series that could never match, or is ambiguous, is refused" {
  text = each("series a", "series a, b", "series q1 q2", "series a A", "series a b\nseries a c")
  expect parse(text) fails InvalidRule { .. }
}
