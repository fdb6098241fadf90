// Recognizes sibling folders that form a series, such as 2026-11, 2026-12 and 2027-01.
part proofs/series

import unicode
import ./rules { Rules }
import ./tree { Id, Tree }

// Returns, for each folder, whether it's an empty member of an otherwise filled series.
pub fn find_awaited(tree: Tree, is_filled: [Bool], rules: Rules) -> List<Bool> {
  require is_filled.size == tree.folders.size
  claim result.size == tree.folders.size
  claim every id in 0..result.size { result[id] == is_awaited(tree, is_filled, id, rules) }

  var all_series = Map<(Id, Text), List<Member>>()
  for id, folder in tree.folders {
    invariant every key: (Id, Text) {
      (all_series.get(key) else []) == members_before(tree, is_filled, key, id, rules)
    }

    Label { shape, position } = read_label(folder.name, rules) else continue
    member = Member { id, position, is_filled: is_filled[id] }
    all_series.get_or_insert((folder.parent, shape), []).push(member)
  }

  prove every id in 0..is_filled.size {
    if key_of(tree, id, rules) is some(key) { all_series.has(key) }
  }

  var found = List.filled(tree.folders.size, false)
  for key, members in all_series {
    invariant every id in 0..found.size {
      if found[id] { is_awaited(tree, is_filled, id, rules) }
    }

    invariant every id in 0..found.size {
      if is_awaited(tree, is_filled, id, rules) {
        found[id] or (key_of(tree, id, rules) is some(own) and _rest.has(own))
      }
    }

    prove members == members_before(tree, is_filled, key, tree.folders.size, rules)
    awaited = awaited_members(members)
    prove every id in awaited { is_awaited(tree, is_filled, id, rules) }
    prove every id in 0..found.size {
      if key_of(tree, id, rules) == key and is_awaited(tree, is_filled, id, rules) {
        awaited.has(id)
      }
    }

    spec before = found
    for id in awaited { found[id] = true }
    prove every id in 0..found.size { found[id] == (before[id] or awaited.has(id)) }
  }

  found
}

// Whether the folder is an empty member of a series that's at least half filled, or the next one.
pub spec fn is_awaited(tree: Tree, is_filled: [Bool], id: Int, rules: Rules) -> Bool {
  opaque

  claim if result {
    key_of(tree, id, rules) is not none and is_filled.get(id) == false
  }

  if not 0 <= id < tree.folders.size { return false }

  folder = tree.folders[id]
  label = read_label(folder.name, rules) else return false
  members = members_before(tree, is_filled, (folder.parent, label.shape), tree.folders.size, rules)
  is_filled.get(id) == false and (is_half_filled(members) or is_next(members, label.position))
}

// Returns the folders before `end` that have this parent, and a name of this shape.
spec fn members_before(
  tree: Tree,
  is_filled: [Bool],
  key: (Id, Text),
  end: Int,
  rules: Rules,
) -> [Member] {
  claim every member in result {
    member.id < end and is_member(tree, is_filled, key, member, rules)
  }

  claim every id in 0..min(end, tree.folders.size) {
    if end <= tree.folders.size and key_of(tree, id, rules) == key {
      any member in result { member.id == id }
    }
  }

  decreases max(end, 0)

  if not 0 < end <= tree.folders.size { return [] }

  id = end - 1
  earlier = members_before(tree, is_filled, key, id, rules)
  label = read_label(tree.folders[id].name, rules) else return earlier
  if key != (tree.folders[id].parent, label.shape) { return earlier }
  earlier + [Member { id, position: label.position, is_filled: is_filled.get(id) == true }]
}

spec fn is_half_filled(members: [Member]) -> Bool {
  2 * members.count(member => member.is_filled) >= members.size
}

// Whether the position is the first one after all the filled members.
spec fn is_next(members: [Member], position: Position) -> Bool {
  (any member in members { member.is_filled })
    and is_after_filled(members, position)
    and every member in members {
      member.position >= position or not is_after_filled(members, member.position)
    }
}

spec fn is_after_filled(members: [Member], position: Position) -> Bool {
  every member in members { not member.is_filled or member.position < position }
}

type Member { id: Id, position: Position, is_filled: Bool }

// A series that's mostly empty may be young, as a year's folders are in January, so the next member
// is spared even there.
fn awaited_members(members: [Member]) -> List<Id> {
  claim every id: Id {
    result.has(id) == any member in members {
      member.id == id
        and not member.is_filled
        and (is_half_filled(members) or is_next(members, member.position))
    }
  }

  filled = members.filter(member => member.is_filled)
  empty = members.filter(member => not member.is_filled)
  prove filled.size + empty.size == members.size
  prove is_half_filled(members) == (filled.size >= empty.size)
  if filled.size >= empty.size { return empty.map(member => member.id) }

  latest = filled.map(member => member.position).max() else return []
  prove is_latest(members, latest)
  prove every member in members {
    is_after_filled(members, member.position) == (member.position > latest)
  } by {
    after_latest(members, latest, member.position)
  }

  next =
    empty.map(member => member.position).filter(position => position > latest).min() else return []
  prove any member in members { member.position == next and member.position > latest }
  prove every member in members { member.position >= next or member.position <= latest }
  prove every member in members {
    is_next(members, member.position) == (member.position == next)
  } by {
    next_after_latest(members, latest, next, member.position)
  }

  tied = empty.filter(member => member.position == next)
  prove every member in tied {
    members.has(member) and not member.is_filled and is_next(members, member.position)
  }

  tied.map(member => member.id)
}

// A number of any length, as its count of digits and those digits, which compares as its value
// does.
type Number = (Int, Text)
type Position = List<Number>

fn number(digits: Str) -> Number {
  significant = digits[digits.skip(0, "0")..]
  (significant.size, significant)
}

// `shape` is the name with a slot for each part that counts. Slots are marked by slashes, which no
// name has.
type Label { shape: Text, position: Position }

// Returns none if nothing in the name counts.
fn read_label(name: Str, rules: Rules) -> Label? {
  var shape = "", counters = List<Counter>()
  for token in tokens(name) {
    if token[0].is_digit() {
      shape += "//"
      counters.push(Counter {
        unit: if is_year(token) { :year } else { :other },
        value: number(token),
      })
    } else if rules.series_word(token) is some(word) {
      shape += "/{word.series}/"
      counters.push(Counter { unit: :word, value: number("{word.position}") })
    } else {
      shape += token
    }
  }

  if counters.is_empty() { return none }

  counters.sort_by(counter => Int(counter.unit))
  Label { shape, position: counters.map(counter => counter.value) }
}

// The largest unit comes first, so that "31 Dec 2026" is before "1 Jan 2027".
type Unit = year | word | other
type Counter { unit: Unit, value: Number }

fn is_year(digits: Str) -> Bool {
  digits.size == 4 and (digits.starts_with("19") or digits.starts_with("20"))
}

type CharKind = digit | letter | other

fn kind_of(char: Char) -> CharKind {
  if char.is_digit() { :digit } else if unicode.is_letter(char) { :letter } else { :other }
}

// Splits a name into runs of digits, of letters and of anything else, in lower case.
fn tokens(name: Str) -> List<Text> {
  var found = List<Text>(), previous: CharKind? = none
  for char in unicode.name_key(name).chars {
    if previous != kind_of(char) { found.push("") }
    found[found.size - 1].push_char(char)
    previous = kind_of(char)
  }

  found
}
