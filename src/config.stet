// Finds the user's list of rules.
import io
import settings
import ./rules { InvalidRule, Rules }

pub data InvalidList { path: Text, rule: InvalidRule }
pub data BrokenLink { path: Text }

// Reads the list that was named, or else the user's own, or else the defaults.
pub fn load_rules(named: Path?) -> Rules {
  if named is some(path) { return read_rules(path) }

  own = settings.path("XDG_CONFIG_HOME/hollow/rules")
    else settings.path("HOME/.config/hollow/rules")
    else return rules.defaults()
  read_rules(own) catch io.Error { reason: :missing | :not_folder, .. } {
    refuse_broken_link(own)
    rules.defaults()
  }
}

// The user's list may be behind such a link, as on a share that isn't mounted, and the defaults
// would lack its keep rules.
fn refuse_broken_link(missing: Path) {
  var path = missing
  while not io.exists(path) { path = path.parent() else return }
  if io.stat(path) is none { fail BrokenLink { path: path.display() } }
}

fn read_rules(path: Path) -> Rules {
  text = io.read_text(path)
  rules.parse(text) catch rule { fail InvalidList { path: path.display(), rule } }
}
