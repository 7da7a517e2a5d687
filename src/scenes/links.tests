// Saves that `--watch` finds through symbolic links.
import server/scenarios { run_command, write_file }
import ../main { command, with_tool }
import ./fakes { make_link }
import ./readers { history_files }

with scenarios

table LinkName | path: Str {
  first        | "a.csv"
  second       | "b.csv"
  unmatched    | "hop"
}

table FileName | path: Str {
  matching     | "x.csv"
  beside       | "y"
  unmade       | "new/deep/z.csv"
  left_over    | "keep/old.csv"
}

type Target = file(FileName) | link(LinkName) | own_file
type Links = List<(LinkName, Target)> where it.size <= 3
type Rounds = List<(Links, FileName)> where it.size <= 4  // Some links are made, and then a save.

table target_path(target: Target) -> Str {
  :file(file) => file.path
  :link(link) => link.path
  :own_file   => "out/best.layout"
}

// Follows a name through the links. With only three, one that's still a link after that is a loop.
fn leads_to(links: Map<Text, Text>, name: Str) -> Text {
  var path: Text = name
  for _ in 0..3 { path = links.get(path) else break }
  path
}

test "matches following the links by hand" (before: Links, rounds: Rounds) {
  var links = Map<Text, Text>(), steps = List<Text>(), files = List<Text>()
  for (link, target) in before { links[link.path] = target_path(target) }
  first_links = copy links
  for (made, saved) in rounds {
    for (link, target) in made {
      links[link.path] = target_path(target)
      steps.push("{link.path}>{target_path(target)}")
    }

    steps.push("{saved.path}<n:{steps.size}")
    for name in ["x.csv", "a.csv", "b.csv"] {
      if leads_to(links, name) != saved.path { continue }
      files.push(name)
      break
    }
  }

  with_tool(() => {
    write_file("keep/old.csv", "old:99")
    scenarios.main_host().run_function(() => {
      for name, target in first_links {
        make_link(name, target) catch e { panic("{e}") }
      }
    })

    run = run_command(command("--watch *.csv", steps.join(" ")))
    expect history_files() == files
    expect run.exit_code == if files.is_empty() { 1 } else { 0 }
  })
}

test "a save counts once if two links lead to a file whose folder has only just appeared" {
  with_tool(() => {
    steps = "b.csv>new/deep/z.csv y<n:1 a.csv>new/deep/z.csv new/deep/z.csv<n:3"
    expect run_command(command("--watch *.csv", steps)).exit_code == 0
    expect history_files() == ["a.csv"]
  })
}
