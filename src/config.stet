// Finds the user's list of rules.
import io
import settings
import ./rules { InvalidRule, Rules }

pub data InvalidList { path: Text, rule: InvalidRule }

// Reads the list that was named, or else the user's own, or else the defaults.
pub fn load_rules(named: Path?) -> Rules {
  if named is some(path) { return read_rules(path) }

  own = settings.path("XDG_CONFIG_HOME/hollow/rules")
    else settings.path("HOME/.config/hollow/rules")
    else return rules.defaults()
  read_rules(own) catch io.Error { reason: :missing | :not_folder, .. } { rules.defaults() }
}

fn read_rules(path: Path) -> Rules {
  text = io.read_text(path)
  rules.parse(text) catch rule { fail InvalidList { path: path.display(), rule } }
}
