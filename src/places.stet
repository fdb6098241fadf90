// Works out where a path leads, even if it no longer exists. Each place is an absolute path with no
// slash at its end, so the root's is empty.
import file_details
import io
import system
import ./pathnames { max_links, names_in, parent_of }

pub fn of_folder(path: Path) -> Text { io.real_path(path).trim_suffix("/") }

// Returns the places that the path may mean. The last is where it leads now. Before that comes the
// place that it names if each link in turn isn't followed, since a link may stand where a folder
// was.
pub fn readings(path: Str) -> List<Text> {
  var at = if path.starts_with("/") { "" } else { of_folder(".") }
  var names_left = List<Text>(), found = List<Text>(), links_followed = 0
  for name in reverse names_in(path) { names_left.push(name) }
  while names_left.pop() is some(name) {
    at = if name == ".." { parent_of(at) } else { "{at}/{name}" }
    target = link_target(at) else continue
    if not names_left.has("..") { found.push(([at] + names_left.reversed()).join("/")) }
    if links_followed == max_links { return found }

    links_followed += 1
    at = if target.starts_with("/") { "" } else { parent_of(at) }
    for inner in reverse names_in(target) { names_left.push(inner) }
  }

  found + [at]
}

// Whether the two are the same place, or one is below the other.
pub fn overlap(a: Str, b: Str) -> Bool { "{a}/".starts_with("{b}/") or "{b}/".starts_with("{a}/") }

// What's too deep or too private to look at is taken as it's written.
fn link_target(place: Str) -> Text? {
  path = system.any_path(if place.is_empty() { "/" } else { place })
  found = file_details.metadata(path, follow: false) catch io.Error {
    reason: :invalid | :denied,
    ..,
  } {
    none
  }

  if found?.kind is some(:link) {
    system.decode_file_name(file_details.link_target(path))
  } else {
    none
  }
}

test overlap {
  "/a/b", "/a/b"  => true
  "/a", "/a/b/c"  => true
  "/a/b/c", "/a"  => true
  "", "/a"        => true
  "/a/b", "/a/bc" => false
  "/a/bc", "/a/b" => false
}
