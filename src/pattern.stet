// A `--watch` pattern, which is a folder and a file name that may have wildcards.
import glob
import ./places

// `folder` is as the user wrote it, with its last slash, and is empty for the working folder.
pub type Pattern { pub readonly folder: Text, last_part: Text }

pub Pattern is Shown {
  fn text(self) -> Text { @folder + @last_part }
}

pub Pattern is FromText {
  misfit = "must end in a file's name, such as design.csv or run/*.csv"

  fn read(text: Str) -> Pattern? {
    (folder, last_part) = places.split(text)
    if last_part.is_empty() { none } else { Pattern { folder, last_part } }
  }
}

// Takes the name of a file in the pattern's folder.
pub fn Pattern.matches(self, file_name: Str) -> Bool {
  if file_name.starts_with(".") and not @last_part.starts_with(".") { return false }

  // The library takes a backslash for an escape, and here it's literal.
  glob.matches_wildcard(@last_part.replace(`\`, `\\`), file_name)
}
