// good-enough --check PROGRAM --price POINTS/TIME --out FOLDER OPTIMIZER [ARGUMENT...]
import cli
import io
import net
import sockets
import system
import ./backlog
import ./checker { Checker }
import ./copied { Copied }
import ./departure { Departure }
import ./intake { Source }
import ./judge { Judge }
import ./open_files { OpenFiles }
import ./optimizer { Optimizer, Plan, StopSignal }
import ./output
import ./patience { Period, Price, Terms }
import ./pattern { Pattern }
import ./results { Results }
import ./save_as { SaveAs }
import ./saves { Saves }
import ./session { Session }
import ./snapshots
import ./supervisor
import ./watcher { Watcher }

// The judge's claims cover every check and delivery, and the intake's cover every copy.
claim never uses Results.deliver except [Judge.consider, Results.restore]
claim never uses Checker.check except [Judge.consider]
claim never uses Results.remove_copy except [Judge.consider]
claim never uses Results.save_copy except [intake.pass_on]

// The `--save-as` file only gets a new best, or the final one again.
claim never uses SaveAs.save except [Judge.consider, Results.restore]
claim never uses SaveAs.write except [SaveAs.save]
claim never uses Results.restore except [Session.run_to_end]

// Nothing else saves or removes a file in the results folder.
claim never uses Results.save except [Results.deliver, SaveAs.write]
claim never uses io.Folder.save except [Results.save_copy]
claim never uses io.Folder.remove_tree except [Results.remove_copy, Results.abandon, Results.finish]

// Only what was copied as a finished layout is remembered as one.
claim never uses Copied.add except [intake.collect_printed, open_files.look_at, Saves.read]

// The history is never removed once the optimizer is running.
claim never uses Results.abandon except [start]

// Announcements have one way to the judge, which the claims of the intake and the backlog cover.
claim never uses net.Conn.next except [output.read_piece]
claim never uses output.read_rest except [output.read_piece]
claim never uses output.read_piece except [intake.collect_printed, intake.log_output]
claim never uses Departure.record except [supervisor.supervise]
claim never uses intake.collect_printed except [intake.collect]
claim never uses intake.collect_saved except [intake.collect]
claim never uses intake.log_output except [intake.collect]
claim never uses snapshots.of_announced except [intake.collect_printed]
claim never uses Saves.next except [intake.collect_saved]
claim never uses intake.pass_on except [intake.collect_printed, intake.collect_saved]
claim never uses open_files.start_waiting except [intake.pass_on]
claim never uses OpenFiles.decide except [open_files.look_at]
claim never uses backlog.add except [intake.pass_on]
claim never uses backlog.waiting except [backlog.add, backlog.judge_all, backlog.close]
claim never uses backlog.close except [Session.run_optimizer]
claim never uses Judge.consider except [backlog.judge_all]

// Nothing else asks for the stop, or carries it out.
claim never uses supervisor.stop_requests except [supervisor.ask_to_stop, supervisor.supervise]
claim never uses supervisor.ask_to_stop except [backlog.stop_if_due, supervisor.stop_when_canceled]
claim never uses backlog.stop_if_due except [backlog.judge_all]
claim never uses Optimizer.stop except [supervisor.supervise]

// Runs an optimizer, checks each layout that it announces, and stops it once its gains are no
// longer worth the wait.
data Options {
  check: cli.Setting,            // the checker, which is given a copy of each layout
  check_arg: List<cli.AnyText>,  // an argument for the checker, before the copy's path
  check_timeout: Period = 10m,   // reject a layout whose check takes longer
  price: Price,                  // the gain that a wait has to beat, such as 0.5/10m or 3/h
  window: Period?,               // how far back to look for gains (the price's time by default)
  minimize: Bool,                // lower scores are better
  max_time: Period?,             // stop the optimizer after this long, whatever it's gaining
  signal: StopSignal = :term,    // how to ask it to stop
  grace: Period = 30s,           // how long it then has before it's killed
  out: cli.File,                 // a new or empty folder for the results
  save_as: cli.File?,            // a new file that gets each best layout too
  prefix: Text?,                 // what comes before an announced file ("LAYOUT " by default)
  watch: List<Pattern>,          // take each matching file when it's saved, such as 'run/*.csv'
  optimizer: cli.Setting,
  arguments: cli.Rest,
} where prefix is none or watch.is_empty(), "--watch can't be used with --prefix"

Options is cli.Cli {
  check as "--check PROGRAM"
  check_arg as "--check-arg ARGUMENT"
  check_timeout as "--check-timeout TIME"
  price as "--price POINTS/TIME"
  window as "--window TIME"
  max_time as "--max-time TIME"
  signal as "--signal"
  grace as "--grace TIME"
  out as "--out FOLDER"
  save_as as "--save-as FILE"
  watch as "--watch PATTERN"
  optimizer as "OPTIMIZER"
  arguments as "ARGUMENT"
}

table Exit       | code: u8 {
  delivered      | 0
  nothing_passed | 1
  cannot_start   | 2
  cut_short      | 3
}

fn Exit.report(self, message: Str) -> u8 {
  io.report(@code, "good-enough: {system.unquoted_line(message)}")
}

fn Options.checker(self) -> Checker {
  arguments = @check_arg.map(argument => argument.text())
  Checker { program: @check.text(), arguments, timeout: @check_timeout }
}

fn Options.terms(self) -> Terms {
  Terms {
    goal: if @minimize { :minimize } else { :maximize },
    price: @price,
    window: @window else @price.period,
  }
}

fn Options.open_source(self, results: Results) -> Source {
  if @watch.is_empty() { return :printed(@prefix else "LAYOUT ") }
  :saved(Watcher.start(@watch, results))
}

fn start(options: Options) -> Session {
  // A mistyped program is caught before the folder is made.
  plan = Plan {
    program: options.optimizer.text(),
    arguments: options.arguments.texts(),
    signal: options.signal,
    grace: options.grace,
  }

  plan.require_exists()
  options.checker().require_exists() catch e {
    fail optimizer.CannotStart { program: options.check.text(), reason: "{e}" }
  }

  save_as = options.save_as.map(file => SaveAs { name: file.text(), path: file.path() })
  results = Results.create(options.out.path(), save_as)
  (source, started) = {
    results.require_save_as_usable()
    (options.open_source(results), plan.start())
  } catch e {
    results.abandon() catch _ {}  // Why it couldn't start is the failure to report.
    fail e
  }

  Session {
    optimizer: started,
    results,
    source,
    max_time: options.max_time else forever,
    max_silence: min(options.terms().window, 1m),
  }
}

fn run(options: Options) -> u8 {
  running = start(options) catch e { return Exit.cannot_start.report("{e}") }
  var judging = Judge.new(options.checker(), options.terms())
  ending = running.run(edit judging) catch e {
    return Exit.cut_short.report(
      "the run was cut short, so any result is only the best so far: {e}"
    )
  }

  problem = ending.problem()
  if problem is some(message) { Log.line(message) }
  best = judging.contest.best else return Exit.nothing_passed.report("no layout passed the checker")
  Console.print(
    "{running.results.delivered_name()}: layout {best.number}, which scores {best.score}"
  )

  // A reader that has gone ends the program by SIGPIPE, and a slow one still gets the line.
  if Stdout.flush() is :failed(reason) and reason is not :closed | :busy {
    return Exit.cut_short.report("the best layout was saved, but that couldn't be printed")
  }

  if problem is none { Exit.delivered.code } else { Exit.cut_short.code }
}

fn main() -> u8 {
  options = cli.read<Options>("good-enough") catch e { return cli.report(e) }

  // The first signal ends the run in good order. A second Ctrl-C ends the program at once.
  (exit_code, received) = sockets.until_signal([:int, :term, :hup], forever, () => run(options))
  if received is some(signal) { Signals.exit_with_signal(signal) }
  exit_code
}
