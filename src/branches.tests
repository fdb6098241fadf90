import ./tree { Facts, Need, top }

fn listed(tree: Tree, min_clicks: Int = 1) -> List<Text> {
  found = find(tree, rules.defaults(), min_clicks)
  found.branches.map(branch => "{branch.clicks} {tree.path(branch.root)}")
}

test "the surveyed folder is never listed" { expect listed(Tree()).is_empty() }

test "whole branches are listed, with the most clicks first and ties in order" {
  var tree = Tree()
  _ = tree.add(top, "a")
  wide = tree.add(top, "b")
  _ = tree.add(tree.add(wide, "x"), "deep")
  _ = tree.add(wide, "y")
  _ = tree.add(top, "c")
  expect listed(tree) == ["4 b", "1 a", "1 c"]
}

test "content or an unreadable part saves the folders above it, and no others" {
  var tree = Tree()
  outer = tree.add(top, "a")
  facts = each(Facts { has_content: true }, Facts { is_unreadable: true })
  _ = tree.add(tree.add(outer, "b"), "c", facts)
  _ = tree.add(outer, "beside")
  expect listed(tree) == ["1 a/beside"]
}

test "a link saves what it needs only if it survives, however long the chain" {
  var tree = Tree()
  outer = tree.add(top, "a")
  last = tree.add(outer, "last")
  middle = tree.add(top, "b")
  is_filled = each(true, false)
  first = tree.add(top, "c", Facts { has_content: is_filled })
  _ = tree.add(last, "below")
  tree.add_need(first, Need { link: "x", folder: middle })
  tree.add_need(middle, Need { link: "x", folder: last })
  tree.add_need(outer, Need { link: "x", folder: first })
  expect listed(tree).join(", ") == if is_filled { "1 a/last/below" } else { "3 a, 1 b, 1 c" }
}

test "a branch is left out just if it has too few clicks, and counts once" {
  var tree = Tree()
  _ = tree.add(top, "a")
  _ = tree.add(tree.add(tree.add(top, "b"), "x"), "y")
  _ = tree.add(tree.add(top, "c"), "x")
  min_clicks = each(1..=4)
  rows: List<Text> = ["3 b", "2 c", "1 a"]
  expect listed(tree, min_clicks) == rows[..4 - min_clicks]
  expect find(tree, rules.defaults(), min_clicks).small_count == min_clicks - 1
}

test "a link in a small branch saves what it needs, and so does one in a piece that it splits off" {
  var tree = Tree()
  last = tree.add(top, "a")
  _ = tree.add(tree.add(last, "x"), "y")
  middle = tree.add(top, "b")
  piece = tree.add(middle, "piece")
  small = tree.add(top, "c")
  tree.add_need(piece, Need { link: "x", folder: last })
  expect listed(tree, 2) == ["3 a", "2 b"]

  tree.add_need(small, Need { link: "x", folder: middle })
  expect listed(tree) == ["3 a", "2 b", "1 c"] and listed(tree, 2) == ["2 a/x"]
  expect find(tree, rules.defaults(), 2).small_count == 2
}

test "links between small branches don't split them" {
  var tree = Tree()
  first = tree.add(top, "a")
  second = tree.add(top, "b")
  inner = tree.add(second, "x")
  _ = tree.add(second, "y")
  tree.add_need(each(first, second, inner), Need { link: "x", folder: each(first, second, inner) })
  found = find(tree, rules.defaults(), 4)
  expect found.small_count == 2 and found.reasons[1..].all(reason => reason is some(:small))
}

type Member = empty | filled | unreadable

// Returns the members of a series whose subfolder is listed, alone or as part of a larger branch.
fn exposed(names: [Text], members: [Member]) -> List<Text> {
  var tree = Tree()
  for at, member in members {
    facts = Facts { has_content: member is :filled, is_unreadable: member is :unreadable }
    _ = tree.add(tree.add(top, names[at], facts), "sub")
  }

  found = listed(tree)
  names.filter(name => found.has("2 {name}") or found.has("1 {name}/sub"))
}

// Returns the same if it's so whether each unreadable member turns out to be empty or filled.
fn exposed_either_way(names: [Text], members: [Member]) -> List<Text> {
  at = members.find(:unreadable) else return exposed(names, members)
  var guess = copy members
  guess[at] = :empty
  if_empty = exposed_either_way(names, guess)
  guess[at] = :filled
  exposed_either_way(names, guess).filter(name => if_empty.has(name))
}

test "a folder in a series is listed just if it would be whatever the unreadable parts hold" {
  series = each("1 2 02 3 4 5", "Dec December Jan Feb January Mar", "1-1 2-1 1-2 01-2 2-2 2027-1")
  for size in 1..=6 {
    names = series.words().list().first_items(size).map(name => Text(name))
    for choice in 0..3.pow(size) {
      members = List.filled_by(size, at => Member.all[choice / 3.pow(at) % 3])
      expect (members, exposed(names, members)) == (members, exposed_either_way(names, members))
    }
  }
}
