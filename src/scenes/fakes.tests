// The optimizer and the checker that the scenes run on their simulated machine.
import exec
import file_details
import io
import sockets
import system
import tasks
import time
import unix { SignalKind }
import server/scenarios

with scenarios

// Each of the optimizer's arguments is one step, which is written as its comment shows.
type Step =
  // These take a second.
  | offer(layout: Text)             // `a:1` writes over the last layout, and announces it.
  | save(file: Text, layout: Text)  // `FILE<a:1` makes the folder if need be, and prints nothing.
  | link(name: Text, target: Text)  // `NAME>TARGET` replaces whatever has that name.
  // These take no time.
  | add(file: Text, text: Text)     // `FILE+TEXT` keeps the file open.
  | close(file: Text)               // `close=FILE`
  | announce(file: Text)            // `announce=FILE`, or `missing` for one that isn't there.
  | use_prefix(Text)                // `prefix=WORD` changes how it announces.
  | use_new_names                   // `new-names` gives each later offer a file of its own.
  | exit(code: Text)                // `exit=7`
  // These wait.
  | sleep(Duration)                 // `5s`
  | await_signal                    // `signal` for SIGTERM, or `signal=NAME`. Any other kills it.

fn read_step(word: Str) -> Step {
  if time.parse_duration(word) is some(length) { return :sleep(length) }
  if awaited_signal(word) is not none { return :await_signal }
  match split_at_sign(word) {
    (file, "<", layout) => :save(file, layout)
    (name, ">", target) => :link(name, target)
    (file, "+", text) => :add(file, text)
    ("close", "=", file) => :close(file)
    ("announce", "=", file) => :announce(file)
    ("missing", "", _) => :announce("missing.csv")
    ("prefix", "=", prefix) => :use_prefix(prefix)
    ("new-names", "", _) => :use_new_names
    ("exit", "=", code) => :exit(code)
    else => :offer(word)
  }
}

const signs = ascii_set("<>+=")

fn split_at_sign(word: Str) -> (Str, Str, Str) {
  at = word.find_in(signs) else return (word, "", "")
  (word[..at], word[at..at + 1], word[at + 1..])
}

table awaited_signal(step: Str) -> SignalKind? {
  "signal"      => :term
  "signal=term" => :term
  "signal=int"  => :int
  "signal=hup"  => :hup
  "signal=usr1" => :usr1
  "signal=usr2" => :usr2
  else          => none
}

// It exits with 1 if a step fails.
pub fn fake_optimizer() -> u8 {
  awaited = Env.args().filter_map(step => awaited_signal(step))
  if awaited.is_empty() {
    return follow_steps(() => {}) catch _ { 1 }
  }

  sockets.receive_signals(awaited, signals => {
    follow_steps(() => { _ = signals.next() }) catch _ { 1 }
  })
}

fn follow_steps(wait_for_signal: fn()) -> u8 {
  var prefix = "LAYOUT ", has_new_names = false, open_files = Map<Text, io.File>()
  for index, word in Env.args() {
    // SIGCONT doesn't wake this. The next check does, but that may be waiting for an open file.
    wait_while_paused(look_again: if open_files.is_empty() { forever } else { 10ms })
    step = read_step(word)
    match step {
      :offer(layout) => {
        file = if has_new_names { "field{index}.csv" } else { "field.csv" }
        io.save("./{file}", layout)
        Console.print("{prefix}{file}")
      }
      :save(file, layout) => save_quietly(file, layout)
      :link(name, target) => make_link(name, target)
      :add(file, text) => add_to(edit open_files, file, text)
      :close(file) => if take open_files.swap_remove(file) is some(open) { open.close() }
      :announce(file) => Console.print("{prefix}{file}")
      :use_prefix(new_prefix) => prefix = new_prefix
      :use_new_names => has_new_names = true
      :exit(code) => return u8(code.to_int() else panic("that's not an exit code"))
      :sleep(length) => _ = tasks.sleep(length)
      :await_signal => wait_for_signal()
    }

    if step is :offer(_) | :save(_, _) | :link(_, _) { _ = tasks.sleep(1s) }
  }

  0
}

// The simulated machine only records the signals that would pause a child and let it go on, so the
// fake optimizer obeys them itself, between its steps.
fn wait_while_paused(look_again: Duration) {
  while not exec.lives.wait_until(look_again, () => not is_paused()) and not tasks.is_canceled() {}
}

fn is_paused() -> Bool {
  Exec.signals.last_where(kind => kind is :stop | :cont) is some(:stop)
}

fn save_quietly(name: Str, layout: Str) {
  if name.cut_last('/') is (folder, some(_)) { io.make_folders(system.any_path(folder)) }
  io.save(system.any_path(name), layout)
}

pub fn make_link(name: Str, target: Str) {
  io.remove(system.any_path(name))
  file_details.make_symlink(system.any_path(target), system.any_path(name))
}

fn add_to(edit open_files: Map<Text, io.File>, name: Str, text: Str) {
  if not open_files.has(name) {
    open_files[name] = io.open_to_write("./{name}", durable: false)
  }

  (open_files.get(name) else panic("it was just opened")).add(text)
}

// A valid layout is a name, a colon and its score. An argument before the path is a time to take,
// and a name that's a time is how much longer that layout takes.
pub fn fake_checker() -> u8 {
  arguments = Env.args()
  if time.parse_duration(arguments[0]) is some(pause) { _ = tasks.sleep(pause) }
  layout = io.read_text("{arguments[arguments.size - 1]}") catch _ { return 2 }
  (name, some(score)) = layout.cut(':') else return io.report(1, "plots are missing")
  if time.parse_duration(name) is some(pause) { _ = tasks.sleep(pause) }
  Console.print(score)
  0
}
