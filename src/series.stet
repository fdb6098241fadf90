// Recognizes sibling folders that form a series, such as 2026-11, 2026-12 and 2027-01.
part proofs/series

import unicode
import ./rules { Rules, continues_word }
import ./tree { Id, Tree }

// Whether a folder has content at any depth. It's unknown if none was found, but a part of the
// folder couldn't be read.
pub type Fill = empty | unknown | filled

// Returns, for each folder, whether it may be an empty member of an otherwise filled series.
pub fn find_awaited(tree: Tree, fills: [Fill], rules: Rules) -> List<Bool> {
  require fills.size == tree.folders.size
  claim result.size == tree.folders.size
  claim every id in 0..result.size { result[id] == is_awaited(tree, fills, id, rules) }

  var all_series = Map<(Id, Text), List<Member>>()
  for id, folder in tree.folders {
    invariant every key: (Id, Text) {
      (all_series.get(key) else []) == members_before(tree, fills, key, id, rules)
    }

    Label { shape, place } = read_label(folder.name, rules) else continue
    member = Member { id, place, fill: fills[id] }
    all_series.get_or_insert((folder.parent, shape), []).push(member)
  }

  prove every id in 0..fills.size {
    if key_of(tree, id, rules) is some(key) { all_series.has(key) }
  }

  var found = List.filled(tree.folders.size, false)
  for key, members in all_series {
    invariant every id in 0..found.size {
      if found[id] { is_awaited(tree, fills, id, rules) }
    }

    invariant every id in 0..found.size {
      if is_awaited(tree, fills, id, rules) {
        found[id] or (key_of(tree, id, rules) is some(own) and _rest.has(own))
      }
    }

    prove members == members_before(tree, fills, key, tree.folders.size, rules)
    awaited = awaited_members(members)
    prove every id in awaited { is_awaited(tree, fills, id, rules) }
    prove every id in 0..found.size {
      if key_of(tree, id, rules) == key and is_awaited(tree, fills, id, rules) { awaited.has(id) }
    }

    spec before = found
    for id in awaited { found[id] = true }
    prove every id in 0..found.size { found[id] == (before[id] or awaited.has(id)) }
  }

  found
}

// Whether the folder is an empty member of a series that's at least half filled, or the next one,
// for some guess at what's unknown.
pub spec fn is_awaited(tree: Tree, fills: [Fill], id: Int, rules: Rules) -> Bool {
  opaque

  claim if result { key_of(tree, id, rules) is not none }

  if not 0 <= id < tree.folders.size { return false }

  folder = tree.folders[id]
  label = read_label(folder.name, rules) else return false
  members = members_before(tree, fills, (folder.parent, label.shape), tree.folders.size, rules)
  is_awaited_among(members, Member { id, place: label.place, fill: fills.get(id) else :empty })
}

// Returns the folders before `end` that have this parent, and a name of this shape.
spec fn members_before(
  tree: Tree,
  fills: [Fill],
  key: (Id, Text),
  end: Int,
  rules: Rules,
) -> [Member] {
  claim every member in result {
    member.id < end and is_member(tree, fills, key, member, rules)
  }

  claim every id in 0..min(end, tree.folders.size) {
    if end <= tree.folders.size and key_of(tree, id, rules) == key {
      any member in result { member.id == id }
    }
  }

  decreases max(end, 0)

  if not 0 < end <= tree.folders.size { return [] }

  id = end - 1
  earlier = members_before(tree, fills, key, id, rules)
  label = read_label(tree.folders[id].name, rules) else return earlier
  if key != (tree.folders[id].parent, label.shape) { return earlier }
  earlier + [Member { id, place: label.place, fill: fills.get(id) else :empty }]
}

spec fn is_awaited_among(members: [Member], member: Member) -> Bool {
  member.fill is not :filled
    and (may_be_half_filled(members, member)
      or may_be_next(members, :usual, member.position(:usual))
      or may_be_next(members, :from_right, member.position(:from_right))
      or may_come_round(members, member))
}

// Whether half of the series may be filled while this member is empty.
spec fn may_be_half_filled(members: [Member], member: Member) -> Bool {
  2 * (members.count(other => other.fill is not :empty) - Int(member.fill is not :empty))
    >= members.size
}

// Whether the position is after all the filled members, and right after one that may be filled.
spec fn may_be_next(members: [Member], order: Order, position: Position) -> Bool {
  is_after_filled(members, order, position) and any member in members {
    member.fill is not :empty and follows(members, order, member.position(order), position)
  }
}

spec fn is_after_filled(members: [Member], order: Order, position: Position) -> Bool {
  every member in members {
    member.fill is not :filled or member.position(order) < position
  }
}

spec fn follows(members: [Member], order: Order, earlier: Position, later: Position) -> Bool {
  earlier < later and every member in members {
    member.position(order) <= earlier or member.position(order) >= later
  }
}

// Whether this may be the earliest empty member, while another is filled that none comes after.
spec fn may_come_round(members: [Member], member: Member) -> Bool {
  member.place.goes_round
    and has_no_empty_before(members, member)
    and any last in members { last.id != member.id and is_filled_end(members, last) }
}

spec fn has_no_empty_before(members: [Member], member: Member) -> Bool {
  every other in members {
    other.fill is not :empty or member.place.usual <= other.place.usual
  }
}

spec fn is_filled_end(members: [Member], last: Member) -> Bool {
  last.fill is not :empty and every other in members { other.place.usual <= last.place.usual }
}

type Member { id: Id, place: Place, fill: Fill }

fn Member.position(self, order: Order) -> Position {
  match order {
    :usual => @place.usual
    :from_right => @place.from_right
  }
}

// A series that's mostly empty may be young, as a year's folders are in January, so the next member
// is spared even there. Names can't settle which that is, so each way to find it spares one.
fn awaited_members(members: [Member]) -> List<Id> {
  claim every id: Id {
    result.has(id)
      == any member in members { member.id == id and is_awaited_among(members, member) }
  }

  // The second order and going round only spare more.
  claim every member in members {
    if member.fill is not :filled
        and (may_be_half_filled(members, member)
          or may_be_next(members, :usual, member.place.usual)) {
      result.has(member.id)
    }
  }

  most_filled = members.count(member => member.fill is not :empty)
  next = next_positions(members, :usual)
  next_from_right = next_positions(members, :from_right)
  ends = filled_ends(members)
  start = first_empty(members)
  prove every member in members {
    comes_round(member, ends, start) == may_come_round(members, member)
  } by {
    earliest_if_first(members, start, member)
  }

  members
    .filter(member => {
      is_half_filled = 2 * (most_filled - Int(member.fill is not :empty)) >= members.size
      is_next = next.has(member.place.usual)
        or next_from_right.has(member.place.from_right)
        or comes_round(member, ends, start)
      member.fill is not :filled and (is_half_filled or is_next)
    })
    .map(member => member.id)
}

fn comes_round(member: Member, ends: [Member], start: Position?) -> Bool {
  member.place.goes_round
    and (start is not some(first) or member.place.usual <= first)
    and ends.any(last => last.id != member.id)
}

// Returns the members that may be filled, and that none comes after.
fn filled_ends(members: [Member]) -> List<Member> {
  claim every last in result { members.has(last) and is_filled_end(members, last) }
  claim every last in members { result.has(last) or not is_filled_end(members, last) }

  end = members.map(member => member.place.usual).max()
  members.filter(member => member.fill is not :empty and member.place.usual == end)
}

fn first_empty(members: [Member]) -> Position? {
  claim if result is some(first) {
    any member in members { member.fill is :empty and member.place.usual == first }
  }

  claim every member in members {
    member.fill is not :empty or (result is some(first) and first <= member.place.usual)
  }

  members.filter(member => member.fill is :empty).map(member => member.place.usual).min()
}

// Returns each position that may be the first after the last filled member.
fn next_positions(members: [Member], order: Order) -> Set<Position> {
  claim every member in members {
    result.has(member.position(order)) == may_be_next(members, order, member.position(order))
  }

  latest =
    members.filter(member => member.fill is :filled).map(member => member.position(order)).max()
  prove every member in members {
    is_after_filled(members, order, member.position(order))
      == (latest is not some(last) or last < member.position(order))
  }

  positions = sorted_positions(members, order)

  var found = Set<Position>()
  for at, earlier in members {
    invariant every member in members {
      found.has(member.position(order))
        == (is_after_filled(members, order, member.position(order)) and any i in 0..at {
          members[i].fill is not :empty
            and follows(members, order, members[i].position(order), member.position(order))
        })
    }

    if earlier.fill is :empty { continue }
    next = first_after(positions, earlier.position(order))
    prove if next is some(first) {
      earlier.position(order) < first and any member in members { member.position(order) == first }
    }

    prove every member in members {
      member.position(order) <= earlier.position(order)
        or (next is some(first) and first <= member.position(order))
    }

    prove every member in members {
      follows(members, order, earlier.position(order), member.position(order))
        == (next == member.position(order))
    } by {
      follows_if_first(members, order, earlier.position(order), next, member)
    }

    if next is some(position) and (latest is not some(last) or last < position) {
      found.add(position)
    }
  }

  found
}

fn sorted_positions(members: [Member], order: Order) -> List<Position> {
  claim is_ascending(result)
  claim every member in members { result.has(member.position(order)) }
  claim every position in result {
    any member in members { member.position(order) == position }
  }

  members.map(member => member.position(order)).sorted()
}

fn first_after(positions: [Position], earlier: Position) -> Position? {
  proved require is_ascending(positions)
  claim if result is some(next) { positions.has(next) and earlier < next }
  claim every position in positions {
    position <= earlier or (result is some(next) and next <= position)
  }

  positions.get(positions.partition_point(position => position <= earlier))
}

// A number of any length, as its count of digits and those digits, which compares as its value
// does.
type Number = (Int, Text)
type Position = List<Number>

fn number(digits: Str) -> Number {
  significant = digits[digits.skip(0, "0")..]
  (significant.size, significant)
}

type Order = usual | from_right

// A name's position in each order, and whether the start of its series comes after the end.
type Place { usual: Position, from_right: Position, goes_round: Bool }

// `shape` is the name with a slot for each part that counts. Slots are marked by slashes, which no
// name has.
type Label { shape: Text, place: Place }

// Returns none if nothing in the name counts.
fn read_label(name: Str, rules: Rules) -> Label? {
  var shape = "", counters = List<Counter>(), has_year = false
  var first_digits: Int? = none
  pieces = tokens(name)
  for at, token in pieces {
    if at > 0 and pieces[at - 1][0].is_digit() and is_ordinal_ending(token) { continue }
    if token[0].is_digit() {
      shape += "//"
      first_digits = first_digits else token.size
      is_year = not has_year and token.size == 4 and begins_with_year(token)
      counters.push(Counter { unit: if is_year { :year } else { :other }, value: number(token) })
      has_year = has_year or begins_with_year(token)  // After 20270108, 1930 is a time.
    } else if rules.series_word(token) is some(word) {
      shape += "/{word.series}/"
      unit: Unit = if not word.is_weekday {
        :word
      } else if counters.is_empty() {
        :leading_weekday
      } else {
        :other
      }

      counters.push(Counter { unit, value: number("{word.position}") })
    } else {
      shape += token
    }
  }

  if counters.is_empty() { return none }

  reversed = counters.reversed().map(counter => counter.value)

  // A weekday counts last before a date, as in "Fri 8 Jan", but not in "Fri 0900".
  if counters.any(counter => counter.unit is :year | :word) {
    counters.sort_by(counter => Int(counter.unit))
  }

  usual = counters.map(counter => counter.value)
  from_right = if first_digits is some(size) and size >= 4 { usual } else { reversed }
  goes_round = counters.size == 1 and first_digits is none
  Label { shape, place: Place { usual, from_right, goes_round } }
}

// The largest unit comes first, so that "31 Dec 2026" is before "1 Jan 2027".
type Unit = year | word | other | leading_weekday
type Counter { unit: Unit, value: Number }

// Whether the digits may be a year, by itself or with its month or its whole date.
fn begins_with_year(digits: Str) -> Bool {
  (digits.size is 4 | 6 | 8) and (digits.starts_with("19") or digits.starts_with("20"))
}

fn is_ordinal_ending(letters: Str) -> Bool { letters is "st" | "nd" | "rd" | "th" }

type CharKind = digit | letter | other

fn kind_of(char: Char) -> CharKind {
  if char.is_digit() { :digit } else if unicode.is_letter(char) { :letter } else { :other }
}

// Splits a name into runs of digits, of letters and of anything else, in lower case. The digits of
// every script become ASCII ones.
fn tokens(name: Str) -> List<Text> {
  var found = List<Text>(), previous: CharKind? = none
  for written in unicode.name_key(name).chars {
    char = if unicode.digit_value(written) is some(digit) { Char('0' + u8(digit)) } else { written }
    kind = if previous == :letter and continues_word(char) {
      CharKind.letter
    } else {
      kind_of(char)
    }

    if previous != kind { found.push("") }
    found[found.size - 1].push_char(char)
    previous = kind
  }

  found
}
