# Notes

## Open questions about the spec
None.

## Rules that must always hold
README.md's known limits say where the program still falls short of these.

1. I get the best-scoring layout that passed my checker, and the earliest one if several tie.
2. What I get is byte for byte what my checker saw, whatever the optimizer did to its file later.
   When the wrapper exits with 0, the `--save-as` file has the same bytes as best.layout.
3. An invalid or half-written layout is never delivered, and never buys the optimizer more time.
   Nor does `--watch` take a file for a saved layout if it's left from before the run, is still open
   for writing or is one of the wrapper's own.
4. Every layout that's announced before the grace period ends is considered. One whose file seems
   open for writing is accepted if that's free within a fifth of a second, with its bytes unchanged,
   and the wait costs me no later layout and doesn't change their order. With `--watch`, what's
   considered includes the last version of every matching file that was saved by then and is still
   there, and of every file that a matching symbolic link leads to.
5. The optimizer isn't stopped for its price while its recent gains are worth more than the wait,
   and it is stopped once they aren't. A late gain counts, but doesn't call off a stop that had
   already fallen due.
6. Whenever I open best.layout or the `--save-as` file, even after a crash, I find a whole layout
   that passed my checker.
7. Time that my optimizer spends paused for the checker never counts against its gains or its grace
   period. When a pause ends, my whole optimizer runs again.
8. Nothing is left running or paused when the wrapper ends, even after a failure or a second Ctrl-C.
9. A run never changes another run's results. Once its results folder is removed, moved or emptied,
   it changes nothing under that name, and fails by its next layout or its end.

## Other rules
- A run that's cut short leaves its unchecked layouts in copies/ in the results folder. A run whose
  optimizer can't start, or whose pattern or `--save-as` is refused, may leave a new results folder,
  but leaves it empty.
- The results folder counts as emptied once both its history.csv and its copies/ are gone or
  replaced. A loss is noticed at the next write there, which any output of the optimizer's causes. A
  folder that's moved away and back before then isn't lost.
- Scores are exact decimals, with up to 400 digits on each side of the point.
- A gain dates from when its layout was copied, so it's late if the copy is finished after the stop
  fell due.
- Layouts that are waiting for the checker wait on the disk.
- A pause is SIGSTOP and then SIGCONT, which also wakes a process that someone else had stopped. A
  process with children is woken again if it stops soon afterward, whoever stopped it. That lasts
  until it has no SIGCHLD waiting, and for two seconds more.
- A copy keeps the last extension of its file, for a checker that goes by it, if that extension has
  1 to 16 ASCII letters and digits and nothing else. Otherwise the copy has none.
- A process that the checker leaves running has 2s to end before the layout is rejected.
- The history has the first 1,000 bytes of a failed checker's last line.
- Progress lines that can't be written are dropped, and don't change the exit code. If their reader
  stalls, the run goes on and up to 10,000 are kept. The wrapper waits for it only after delivering.
- An announcement has to begin its line. Its name is trimmed, and a relative one starts from the
  wrapper's working folder. A last line with no newline counts, even if the optimizer was killed or
  its output was cut off, so a name that was cut short could offer another file to the checker. A
  line of over 64 KB doesn't count.
- The optimizer's standard output is a terminal if one can be opened, so it needn't flush. Its
  standard input is empty, and its standard error is the wrapper's.
- If the optimizer ends by itself, the workers that it left running get the grace period, with no
  pauses, and are then killed. A stop that falls due meanwhile goes to them.
- The optimizer has failed if its own process did before it was asked to stop. How a worker ends
  doesn't change that, and is never mentioned, except that there's a line for having to kill one. An
  optimizer that also crashes while stopping gets both lines.
- The wait for output that's held open lasts the grace period, even past `--max-time` or a first
  Ctrl-C. The process that holds it is left alone.
- A file that's open at its announcement is copied then, and its gain dates from then. It's looked
  at again by its name, so it's rejected if it's removed, moved or replaced with other bytes before
  it's free. If the wrapper is held up past the fifth of a second, it still looks once more.
- Ctrl-Z pauses only the wrapper. The optimizer runs on until its output backs up, and what it
  announces is copied afterward. All but half a second of a pause is left out of the window and of
  the history's times, but `--max-time`, `--grace` and `--check-timeout` count it. An optimizer
  that's paused for the checker stays paused meanwhile, and that time is left out only once.
- The wait before "no layout has been announced yet" leaves out Ctrl-Z, as the window does. A
  rejected announcement ends the silence, and a skipped save doesn't.

## Other rules for `--watch`
- A name that begins with a dot only matches a pattern whose last part does, so `*.csv` doesn't
  match `.csv`.
- If several patterns match a file, the first one names it in the history.
- An old file that's opened for writing and closed with no change isn't saved again. `touch` does
  save it.
- A file from before the run counts if it arrives inside a folder that's moved into place, as a
  renamed file would, unless that folder was already being watched when the run began. So moving a
  watched folder away and back offers none of its old files.
- A link that's renamed to a matching name, or is in a folder when that appears, stands for the file
  that it leads to, unless that's missing, is from before the run or matches by its own name. Pipes
  and devices are ignored.
- If several matching links lead to one file, a save counts once, under the name that sorts first.
  It's read through that link, so pointing the link elsewhere at once is like overwriting the file.
- A link's file is from before the run if either its modification time or its change time says so.
  If its folder appears or is replaced, the file counts if it has changed since the link was made.
- A link that leads nowhere or into a loop is no failure. Reaching the limit on watches is.
- A saved file that can't be read gets a rejected row. One that was skipped, and vanishes before
  it's closed, gets none.
- A file that's saved twice before it's copied takes the place of its later save.
- A file in the place of a pattern's folder, or of one above it, is a folder that can't be watched.
  If that happens during the run, or the folder comes to lead into the results, watching has failed.

## Other rules for `--save-as`
- FILE is refused if it's a link, even to nothing, if its folder can't be written, or if it's a name
  that the run needs: the results folder, or its best.layout, history.csv, optimizer.log or copies.
- A folder above the results folder has to exist already too, though `--out` would make it.
- A crash can leave FILE one gain behind best.layout, and a best that FILE couldn't take still has
  its row in the history. No later layout is checked after that, or after any other disk failure.
- If something else takes FILE's name before the first layout passes, it's left alone, and the run
  ends with 3. So of two runs with one FILE, only the first to have a layout goes on.
- FILE's folder is never made again if it's removed.
- A save also says that FILE was overwritten if it finds FILE emptied, or can't read it. For that
  warning, a layout that the checker rejected counts as copied, and one that was still being written
  doesn't.
- The result line has a stand-in character for each byte of FILE that isn't UTF-8.
- With `--watch`, a save to FILE that can't be read is skipped. A hidden file in FILE's folder
  that's named like one of the wrapper's unfinished saves never counts, whoever made it.
