import time
import ./tree { top }

// Takes the names of sibling folders, with commas between them, and returns those that are spared.
fn awaited(filled: Str, empty: Str, list: Rules = rules.defaults()) -> Text {
  var tree = Tree(), fills: List<Fill> = [:filled]
  for name in "{empty},{filled}".split(',') {
    _ = tree.add(top, name)
    fills.push(if filled.split(',').has(name) { :filled } else { :empty })
  }

  var names = List<Text>()
  for id, is_awaited in find_awaited(tree, fills, list) {
    if is_awaited { names.push(tree.path(id)) }
  }

  names.join(",")
}

test "a series that's at least half filled keeps all its members" {
  expect awaited("2026-10,2026-12", "2026-11,2027-01,misc") == "2026-11,2027-01"
  expect awaited("Week 9,week 10", "WEEK 1") == "WEEK 1"
  expect awaited("January,Feb", "March") == "March"
  expect awaited("01 Jan,02 Feb", "03 Mar") == "03 Mar"
}

test "a mostly empty series keeps only the member after its last filled one" {
  expect awaited("Jan", "Apr,Feb,Mar") == "Feb"
  expect awaited("9", "8,10,11") == "10"
  expect awaited("1,3", "2,4,5") == "4"
  expect awaited("12-2026", "11-2026,01-2027,02-2027") == "01-2027"
  expect awaited("31 Jan 2027", "31 Dec 2026,1 Feb 2027,31 Mar 2027") == "1 Feb 2027"
  expect awaited("2019", "2017,2018") == ""
}

test "the year counts first, and only a number from 1900 to 2099 is one" {
  expect awaited("12-1999", "11-1999,01-2000,02-2000") == "01-2000"
  expect awaited("12-1998", "11-1998,01-1999,02-1999") == "01-1999"
  expect awaited("Dec 2026", "Nov 2026,Jan 2027,Feb 2027") == "Jan 2027"
  number = each("20", "200", "1899", "2100", "20270")
  expect awaited("1-{number}", "0-{number},2-{number},3-{number},2-7") == "2-{number},2-7"
  year = each(1900, 1999, 2000, 2099)
  expect awaited("1-{year}", "0-{year},2-{year},3-{year},2-7") == "2-{year}"
}

test "a weekday doesn't outrank the date or the week beside it" {
  expect awaited("2027-01-04 Mon", "2027-01-03 Sun,2027-01-05 Tue,2027-01-11 Mon")
    == "2027-01-05 Tue"
  expect awaited("Week 2 Mon", "Week 1 Tue,Week 2 Tue,Week 3 Mon")
    == "Week 2 Tue,Week 3 Mon"  // The second is next from right to left.
}

test "a timetable's weekday outranks its times" {
  expect awaited("Mon 0900", "Mon 1400,Tue 0900,Tue 1400") == "Mon 1400"
}

test "a time in the evening isn't a year" {
  expect awaited("2027-01-08 0900", "2027-01-08 1930,2027-01-09 0900") == "2027-01-08 1930"
}

// Returns names for a moment, in ways that can be read in only one order.
fn dated_names(date: time.Date, clock: Str) -> List<Text> {
  (year, month, day) = (date.year, date.month.zero_pad(2), date.day.zero_pad(2))
  month_name = "JanFebMarAprMayJunJulAugSepOctNovDec"[3 * date.month - 3..3 * date.month]
  weekday = "MonTueWedThuFriSatSun"[3 * date.weekday() - 3..3 * date.weekday()]
  (week_year, week) = date.iso_week()
  [
    "{year}-{month}-{day} {clock}",
    "{year}{month}{day}_{clock}",
    "{year}{month} {day} {clock}",
    "{year}-{month}-{day} {weekday} {clock}",
    "{weekday} {year}-{month}-{day} {clock}",
    "{weekday} {date.day} {month_name} {year} {clock}",
    "{month_name} {date.day}, {year} {clock}",
    "{week_year} week {week} {weekday} {clock}",
  ]
}

test "dated names form a series in the order of the calendar" {
  list = rules.defaults()
  first = time.Date.of(2026, 12, 1) else panic("it's a date")
  var previous = List<Label>()
  for date in first.through(first.plus_days(460) else panic("it's a date")) {
    for clock in ["0900", "1930", "2015", "2200"] {
      names = dated_names(date, clock)
      labels = names.filter_map(name => read_label(name, list))
      for at, before in previous {
        is_later = labels[at].shape == before.shape and labels[at].place.usual > before.place.usual
        expect (names[at], is_later) == (names[at], true)
      }

      previous = labels
    }
  }
}

// Returns names for a day, in ways that only their user can be sure of.
fn unclear_names(date: time.Date) -> List<Text> {
  (year, month, day) = (date.year, date.month.zero_pad(2), date.day.zero_pad(2))
  month_name = "JanFebMarAprMayJunJulAugSepOctNovDec"[3 * date.month - 3..3 * date.month]
  weekday = "MonTueWedThuFriSatSun"[3 * date.weekday() - 3..3 * date.weekday()]
  [
    "{day}-{month}-{year}",
    "{month}-{day}-{year}",
    "{date.day}.{date.month}.{year % 100}",
    "{year % 100}-{month}-{day}",
    "{date.day} {month_name} {year % 100}",
    "{weekday} {day}.{month}.{year}",
  ]
}

test "on any day, tomorrow's folder is spared, whichever way its date runs" {
  list = rules.defaults()
  first = time.Date.of(2026, 12, 1) else panic("it's a date")
  days =
    first.through(first.plus_days(100) else panic("it's a date")).map(day => unclear_names(day))
  for form in 0..days[0].size {
    names = days.map(day => day[form])
    for today in 1..names.size - 1 {
      spared = awaited(
        names[today - 1..today + 1].join(","),
        names.filter(name => not names[today - 1..today + 1].has(name)).join(","),
        list,
      )
      expect (names[today], spared.split(',').has(names[today + 1])) == (names[today], true)
    }
  }
}

test "wherever a year or a week begins, its next folder is spared, and no other" {
  words = each("Jan Feb Mar Apr May Jun Jul Aug Sep Oct Nov Dec", "Mon Tue Wed Thu Fri Sat Sun")
    .words()
    .list()
  list = rules.defaults()
  for start in 0..words.size {
    names = List.filled_by(words.size, at => "class {words[(start + at) % words.size]}")
    for done in 1..words.size.ceil_div(2) {
      expect awaited(names[..done].join(","), names[done..].join(","), list) == names[done]
    }
  }
}

test "each month is followed by the next" {
  months = "Jan,Feb,Mar,Apr,May,Jun,Jul,Aug,Sep,Oct,Nov,Dec".split(',').list()
  at = each(0..11)
  expect awaited(months[at], months.filter(month => month != months[at]).join(","))
    == months[at + 1]
}

test "the next member from right to left is spared too" {
  expect awaited("31-01-2027", "01-02-2027,02-02-2027,03-02-2027") == "01-02-2027"
  expect awaited("Dec-26", "Nov-26,Jan-27,Feb-27") == "Jan-27"
  expect awaited("01-02-2027,2026-03", "01-03-2027,02-02-2027,03-03-2027,2026-04,2027-03")
    == "01-03-2027,02-02-2027,2026-04"
}

test "words go round, and numbers don't" {
  expect awaited("Sep,Oct,Nov,Dec", "Jan,Feb,Mar,Apr,May,Jun,Jul,Aug") == "Jan"
  expect awaited("Nov,Dec,Jan,2011", "Feb,Mar,Apr,May,2009,2010") == "Feb"
}

test "only a lone word goes round, and it may be the user's" {
  expect awaited("Dec 1", "Jan 1,Feb 1") == "" and awaited("Sun Dec", "Mon Jan,Mon Feb") == ""
  seasons = rules.parse("series spring summer autumn winter")
  expect awaited("winter", "autumn,spring,summer", seasons) == "spring"
}

test "a first number of four digits or more keeps a name in the usual order" {
  expect awaited("100-1", "100-2,101-1,101-2") == "100-2,101-1"
  start = each("010", "310", "3100")
  expect awaited("v{start}0-1", "v{start}0-2,v{start}1-1,v{start}1-2") == "v{start}0-2"
  expect awaited("Jan 2027", "Feb 2027,Jan 2028,Feb 2028") == "Feb 2027"
}

test "members that tie for next are all spared" {
  expect awaited("1", "2,02,3") == "2,02"
  expect awaited("31-1", "1-2,01-02,2-2") == "1-2,01-02"
  expect awaited("Dec", "Jan,January,Feb") == "Jan,January"
}

// A name, and its rank in each order, worked out by hand.
type Ranked { name: Text, ranks: [Int; 2], is_filled: Bool }

// What README.md says of one series.
fn model(members: [Ranked], is_one_word: Bool) -> List<Text> {
  (filled, empty) = (members.filter(m => m.is_filled), members.filter(m => not m.is_filled))
  var spared = Set<Text>()
  for order in 0..2 {
    last = filled.map(m => m.ranks[order]).max() else return []
    later = empty.filter(m => m.ranks[order] > last)
    waiting = if later.is_empty() and is_one_word { empty } else { later }
    next = waiting.map(m => m.ranks[order]).min()
    spared.extend(waiting.filter(m => m.ranks[order] == next).map(m => m.name))
  }

  empty.map(m => m.name).filter(name => 2 * filled.size >= members.size or spared.has(name))
}

test "a series matches the model, whichever members are there and whichever are filled" {
  (names, usual, from_right, is_one_word) = each(
    (
      "Mar Dec Jan December Feb January Nov",
      [3, 12, 1, 12, 2, 1, 11],
      [3, 12, 1, 12, 2, 1, 11],
      true,
    ),
    ("3 12 1 012 2 01 11", [3, 12, 1, 12, 2, 1, 11], [3, 12, 1, 12, 2, 1, 11], false),
    (
      "Dec-26 Jan-27 Jan-26 Feb-27 Dec-27 January-27 Feb-2027",
      [4, 2, 1, 3, 5, 2, 6],
      [2, 3, 1, 4, 5, 3, 6],
      false,
    ),
    (
      "31-1-2027 1-2-2027 2-2-2027 1-1-2028 2027-2-1 2027-1-2 2-1-27",
      [5, 2, 4, 6, 3, 2, 1],
      [3, 4, 5, 6, 4, 2, 1],
      false,
    ),
  )
  list = rules.defaults()
  for choice in 0..3.pow(7) {
    var members = List<Ranked>()
    for at, name in names.words().list() {
      state = choice / 3.pow(at) % 3
      if state > 0 {
        members.push(Ranked { name, ranks: [usual[at], from_right[at]], is_filled: state == 2 })
      }
    }

    filled = members.filter(m => m.is_filled).map(m => m.name).join(",")
    empty = members.filter(m => not m.is_filled).map(m => m.name).join(",")
    expect (filled, empty, awaited(filled, empty, list))
      == (filled, empty, model(members, is_one_word).join(","))
  }
}

test "ordinals make a series" {
  expect awaited("1st Quarter,2nd Quarter", "3rd Quarter,4TH Quarter,5ths Quarter")
    == "3rd Quarter,4TH Quarter"
}

test "an ordinal is read just as its number is, wherever it stands" {
  list = rules.defaults()
  for ending in ["st", "nd", "rd", "th", "ST", "Nd", "rD", "TH"] {
    for before in ["", "Q", "Jan ", "Fri 8-"] {
      for after in ["", " Quarter", "_Jan 27", ".2027", " th"] {
        for digits in ["1", "02", "113", "2027"] {
          name = "{before}{digits}{ending}{after}"
          expect (name, read_label(name, list))
            == (name, read_label("{before}{digits}{after}", list))
        }
      }
    }
  }
}

test "an ordinal's ending follows its number directly, and ends a word" {
  expect awaited("1", "2 nd,2-nd,2nds,2ndé,2nd\u{303},2n,2ndnd,nd2") == ""
  expect awaited("Jan", "Febst,Feb st") == ""
  expect awaited("1st9", "1st8,2nd1,20,3rd1") == "2nd1"
}

test "a number may be of any length" {
  huge = "9".repeat(40)
  expect awaited(huge, "0,1{huge},2{huge}") == "1{huge}"
}

// Returns the code of each script's zero. Unicode puts its other digits in order after that.
fn zeros() -> List<Int> {
  ranges = unicode.category_ranges("Nd") else panic("Nd is a category")
  var found = List<Int>()
  for range in ranges.chunks(2) {
    for zero in range[0]..range[1] by 10 { found.push(zero) }
  }

  found
}

// Writes each digit in the script whose zero is next in turn.
fn respelled(name: Str, scripts: [Int]) -> Text {
  var text = ""
  for at, char in name.char_list() {
    code = if char.is_digit() { scripts[at % scripts.size] + Int(char) - 48 } else { Int(char) }
    text.push_char(Char.of(u32(code)) else panic("it's a character"))
  }

  text
}

test "a name is read the same in the digits of every script, or of a mix" {
  list = rules.defaults()
  names = [
    "4月",
    "0123456789",
    "007",
    "12-31-2026",
    "1999 Dec",
    "20270108 1930",
    "202701 2015",
    "100-1",
    "0100-1",
    "3rd Quarter",
    "2nds",
    "Fri 8 Jan 27",
    "v1.2\u{301}x",
  ]
  expect zeros().size >= 70
  for zero in zeros() {
    for scripts in [[zero, zero], [zero, 48], [0x660, zero]] {
      for name in names {
        spelled = respelled(name, scripts)
        expect (spelled, read_label(spelled, list)) == (spelled, read_label(name, list))
      }
    }
  }
}

test "other numerals don't count" {
  expect read_label(each("四", "〇", "Ⅳ", "ⅳ", "④", "⁴", "₄", "¼", "፬"), rules.defaults()) is none
}

test "a series with nothing in it is hollow" { expect awaited("work", "1,2,3") == "" }

test "names that differ in anything else aren't a series" {
  expect awaited("scan 1,May,Monday", "scans 2,scan-2,2,Marketing,Maybe") == ""
  expect awaited("Monday", "May") == ""
}

test "the user can add words of their own" {
  german = rules.parse("series Januar Februar März April")
  expect awaited("Februar", "Januar,MÄRZ,April", german) == "MÄRZ"
}

test "folders with different parents aren't a series" {
  var tree = Tree()
  _ = tree.add(tree.add(top, "1"), "2")
  expect not find_awaited(tree, [:filled, :filled, :empty], rules.defaults()).has(true)
}

test "a word of a series may have vowel signs" {
  (first, second, third) = each(("जनवरी", "फ़रवरी", "मार्च"), ("มกราคม", "กุมภาพันธ์", "มีนาคม"))
  list = rules.parse("series {first} {second} {third}")
  expect awaited("{first} 2027", "{third} 2027,{second} 2027", list) == "{second} 2027"
}

test "any letter or mark may be part of a word of a series" {
  for code in 0x80..0x2000 {
    char = Char.of(u32(code)) else continue
    if unicode.category(char).label[0] is not 'L' | 'M' { continue }
    list = rules.parse("series a x{char}y c")
    expect awaited("a", "c,x{char}y", list) == "x{char}y"
  }
}

test "an emoji's mark isn't part of the word after it" {
  expect awaited("\u{1f5d3}\u{fe0f}Jan", "\u{1f5d3}\u{fe0f}Feb") == "\u{1f5d3}\u{fe0f}Feb"
}
