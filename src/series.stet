// Recognizes sibling folders that form a series, such as 2026-11, 2026-12 and 2027-01.
import unicode
import ./rules { Rules }
import ./tree { Id, Tree }

// Returns, for each folder, whether it's an empty member of an otherwise filled series.
pub fn find_awaited(tree: Tree, is_filled: [Bool], rules: Rules) -> List<Bool> {
  var all_series = Map<(Id, Text), List<Member>>()
  for id, folder in tree.folders {
    Label { shape, position } = read_label(folder.name, rules) else continue
    member = Member { id, position, is_filled: is_filled[id] }
    all_series.get_or_insert((folder.parent, shape), []).push(member)
  }

  var is_awaited = List.filled(tree.folders.size, false)
  for _, members in all_series {
    for id in awaited_members(members) { is_awaited[id] = true }
  }

  is_awaited
}

type Member { id: Id, position: Position, is_filled: Bool }

// A series that's mostly empty may be young, as a year's folders are in January, so the next member
// is spared even there.
fn awaited_members(members: [Member]) -> List<Id> {
  filled = members.filter(member => member.is_filled)
  empty = members.filter(member => not member.is_filled)
  if filled.size >= empty.size { return empty.map(member => member.id) }

  latest = filled.map(member => member.position).max() else return []
  next =
    empty.map(member => member.position).filter(position => position > latest).min() else return []
  empty.filter(member => member.position == next).map(member => member.id)
}

// A number of any length, as its count of digits and those digits, which compares as its value
// does.
type Number = (Int, Text)
type Position = List<Number>

fn number(digits: Str) -> Number {
  significant = digits[digits.skip(0, "0")..]
  (significant.size, significant)
}

// `shape` is the name with a slot for each part that counts. Slots are marked by slashes, which no
// name has.
type Label { shape: Text, position: Position }

// Returns none if nothing in the name counts.
fn read_label(name: Str, rules: Rules) -> Label? {
  var shape = "", counters = List<Counter>()
  for token in tokens(name) {
    if token[0].is_digit() {
      shape += "//"
      counters.push(Counter {
        unit: if is_year(token) { :year } else { :other },
        value: number(token),
      })
    } else if rules.series_word(token) is some(word) {
      shape += "/{word.series}/"
      counters.push(Counter { unit: :word, value: number("{word.position}") })
    } else {
      shape += token
    }
  }

  if counters.is_empty() { return none }

  counters.sort_by(counter => Int(counter.unit))
  Label { shape, position: counters.map(counter => counter.value) }
}

// The largest unit comes first, so that "31 Dec 2026" is before "1 Jan 2027".
type Unit = year | word | other
type Counter { unit: Unit, value: Number }

fn is_year(digits: Str) -> Bool {
  digits.size == 4 and (digits.starts_with("19") or digits.starts_with("20"))
}

type CharKind = digit | letter | other

fn kind_of(char: Char) -> CharKind {
  if char.is_digit() { :digit } else if unicode.is_letter(char) { :letter } else { :other }
}

// Splits a name into runs of digits, of letters and of anything else, in lower case.
fn tokens(name: Str) -> List<Text> {
  var found = List<Text>(), previous: CharKind? = none
  for char in unicode.name_key(name).chars {
    if previous != kind_of(char) { found.push("") }
    found[found.size - 1].push_char(char)
    previous = kind_of(char)
  }

  found
}
