// The shell patterns that pick out the names of unfinished or ignored files and folders.
import glob
import system

pub type Pattern { source: Text }

pub Pattern is Shown, FromText {
  misfit = "has to be a shell pattern for one name, with no slash, such as '*.part'"

  fn text(self) -> Text { @source }

  fn read(text: Str) -> Pattern? {
    if text.is_empty() or text.has('/') or has_unclosed_set(text) { return none }
    _ = glob.fnmatch(text, "", syntax) catch _ { return none }
    Pattern { source: text }
  }
}

const syntax = glob.Options { max_pattern_bytes: system.no_limit }

// fnmatch would take the [ for an ordinary character, which hides a typo. Git's parser refuses it,
// but also refuses a leading !, so something has to come first.
fn has_unclosed_set(text: Str) -> Bool { glob.GitPattern.parse("x{text}") is none }

pub fn Pattern.matches(self, name: Str) -> Bool {
  glob.fnmatch(@source, name, syntax) catch _ { panic("it was parsed when it was read") }
}
