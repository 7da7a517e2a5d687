fn pattern(text: Str) -> Pattern { Pattern.read(text) else panic("that's not a pattern") }

test "a pattern keeps its folder as it was written" {
  folder = each("", "/", "./", "a//b/../", "r*n?/", "é/")
  expect pattern("{folder}*.csv").folder == folder
  expect "{pattern("{folder}*.csv")}" == "{folder}*.csv"
  expect Pattern.read(folder) is none
}

expect pattern("run/iter?.csv").matches("iteré.csv")
expect not pattern("run/iter?.csv").matches(each("iter.csv", "iter10.csv", "Iter1.csv"))
expect pattern("f*").matches(each("f", "f.1"))
expect not pattern(each("*", "?a", "*.a")).matches(".a")
expect pattern(".*").matches(".a")
expect pattern(`[a]{b,c}\*`).matches(`[a]{b,c}\d`)

fn matches_by_hand(wanted: [Char], name: [Char]) -> Bool {
  first = wanted.first() else return name.is_empty()
  if first == '*' and matches_by_hand(wanted[1..], name) { return true }
  if name.is_empty() { return false }
  if first == '*' { return matches_by_hand(wanted, name[1..]) }
  (first == '?' or first == name[0]) and matches_by_hand(wanted[1..], name[1..])
}

test "matches trying each character by hand" {
  var words: List<Text> = [""]
  for _ in 0..3 {
    words = words.flat_map(word => `a.*?\[é`.char_list().map(c => "{word}{c}")) + [""]
  }

  for wanted in words.filter(word => word != "") {
    for name in words {
      is_hidden = name.starts_with(".") and not wanted.starts_with(".")
      expect pattern(wanted).matches(name)
        == (matches_by_hand(wanted.char_list(), name.char_list()) and not is_hidden)
    }
  }
}
