// Describes what a walk finds in a folder, in the same way for a survey and for a last look.
import file_trees { WalkEntry }
import system { FileKind }
import ./rules { Rules }
import ./tree { Id }

// Anything that a folder directly holds.
pub data Entry { holder: Id, name: Text, is_folder: Bool }

// What an entry counts as, unless it's a folder.
pub type Role = marker | litter | content

// `is_cached` says whether the entry is in a cache, at any depth. A pipe, a socket or a device is
// never litter.
pub fn role_of(name: Str, kind: FileKind, is_cached: Bool, rules: Rules) -> Role {
  if rules.is_marker(name) { return :marker }
  if (kind is :file | :link) and (is_cached or rules.is_litter(name)) { :litter } else { :content }
}

pub fn name_of(entry: WalkEntry) -> Text { system.decode_file_name(entry.name) }

// The path is from the folder that the walk began in.
pub fn path_of(entry: WalkEntry) -> Text { system.decode_file_name(entry.relative_path) }

test "only a file or a link can be litter, whatever its name and wherever it is" {
  (name, is_cached) = each(("Thumbs.db", false), ("Thumbs.db", true), ("other", true))
  expect FileKind.all.filter(kind => role_of(name, kind, is_cached, rules.defaults()) is :litter)
    == [:file, :link]
}

expect role_of(".keep", :file, is_cached: true, rules: rules.defaults()) == :marker
