// Takes paths apart as text, without looking at the disk.

// Linux gives up on a path after following this many links.
pub const max_links = 40

// Returns the path without its last name. That's empty for the root, and for the folder that a
// relative path starts from.
pub fn parent_of(path: Str) -> Str {
  (parent, name) = path.cut_last('/')
  if name is none { "" } else { parent }
}

// Returns the names that lead anywhere, which includes "..".
pub fn names_in(path: Str) -> List<Str> {
  path.split('/').filter(name => name != "" and name != ".")
}

test parent_of {
  "/a/b" => "/a"
  "/a"   => ""
  "a/b"  => "a"
  "a"    => ""
  ""     => ""
}

expect names_in("/a//./b/../") == ["a", "b", ".."]
