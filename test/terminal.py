#!/usr/bin/env python3
"""Runs the built program, $PROGRAM, while it's interrupted, or its reader stalls or goes away."""
import os, pty, select, signal, socket, subprocess, termios, time
from pathlib import Path
from harness import Run, expect, history_rows, layout, run_tests, shell, wait_for, wait_until

# It offers 1, and then each score that's asked for. A little after SIGTERM it offers 9, and exits.
OPTIMIZER = """
trap 'touch asked; while [ -e hold-exit ]; do sleep 0.02; done
  sleep 0.2; offer field9 9; exit' TERM
echo $$ >> pids
[ ! -e with-daemon ] || { setsid sleep 60 & echo $! >> pids; }
exec 2> /dev/null
offer field1 1
for score in 2 3; do
  await_file offer-$score
  offer field$score $score
done
await_file finish
"""

# A layout's check lasts for as long as there's a file hold-SCORE.
CHECKER = """
score=$(head -n 1 "$0")
echo $$ >> pids
touch checking-$score
while [ -e hold-$score ]; do sleep 0.02; done
echo $score
"""

CTRL_C = b"\x03"

def touch(*names):
    for name in names:
        Path(name).touch()

def history():
    return [f"{row['outcome']} {row['score']}" for row in history_rows("out")]

def still_running():
    return [pid for pid in Path("pids").read_text().split() if Path("/proc", pid).exists()]

def expect_delivered(*scores):
    """Expects that each of these was a new best, that the last was saved and that all has ended."""
    expect(history(), [f"best {score}" for score in scores])
    expect(Path("out/best.layout").read_text(), layout(scores[-1]))
    expect(still_running(), [])

def start(optimizer=OPTIMIZER, options="", **settings):
    """Returns the wrapper, started with the usual signal handling whatever this script has."""
    def reset_signals():
        for kind in signal.SIGHUP, signal.SIGINT, signal.SIGTERM:
            signal.signal(kind, signal.SIG_DFL)

    return Run(shell(optimizer), f"--price 1/h {options}", ["sh", "-c", CHECKER], Path(),
               preexec_fn=reset_signals, text=False, **settings).wrapper

def start_on_terminal(optimizer=OPTIMIZER, options="", launcher=()):
    """Returns the wrapper, which is in the foreground of a new terminal, and the keyboard's end."""
    keyboard, device = pty.openpty()
    streams = dict(stdin=device, stdout=device, stderr=device)
    wrapper = start(optimizer, options, launcher=["setsid", "--ctty", *launcher], **streams)
    os.close(device)
    return wrapper, keyboard

def test_ctrl_c_spares_the_check_that_is_under_way():
    touch("hold-1")
    wrapper, keyboard = start_on_terminal()
    wait_for("checking-1")
    os.write(keyboard, CTRL_C)
    wait_for("asked")
    os.remove("hold-1")
    expect(wrapper.wait(30), -signal.SIGINT)
    expect_delivered(1, 9)

def test_a_second_ctrl_c_leaves_nothing_running():
    touch("offer-2", "hold-2", "hold-exit", "with-daemon")
    wrapper, keyboard = start_on_terminal()
    wait_for("checking-2")
    os.write(keyboard, CTRL_C)
    wait_for("asked")
    time.sleep(0.5)  # One that comes within 200 ms counts as the same press.
    os.write(keyboard, CTRL_C)
    expect(wrapper.wait(10), -signal.SIGINT)
    wait_until("nothing is running", lambda: not still_running())
    expect_delivered(1)
    expect(Path("out/copies/2").read_text(), layout(2))

def test_killing_the_wrapper_kills_the_checker_and_a_daemon():
    touch("offer-2", "hold-2", "with-daemon")
    wrapper, _ = start_on_terminal()
    wait_for("checking-2")
    wrapper.kill()
    wait_until("nothing is running", lambda: not still_running())
    expect_delivered(1)

def test_closing_the_terminal_still_delivers():
    touch("hold-1")
    wrapper, keyboard = start_on_terminal()
    wait_for("checking-1")
    os.close(keyboard)
    wait_for("asked")
    os.remove("hold-1")
    expect(wrapper.wait(30), -signal.SIGHUP)
    expect_delivered(1, 9)

def finish_unasked(wrapper):
    """Has the optimizer offer two more layouts and end by itself, and returns the exit code."""
    for score in 2, 3:
        touch(f"offer-{score}")
        wait_until(f"{score} is the best", lambda: f"best {score}" in history())
    touch("finish")
    code = wrapper.wait(30)
    expect(Path("asked").exists(), False)
    expect_delivered(1, 2, 3)
    return code

def test_nohup_goes_on_after_a_hangup():
    wrapper, keyboard = start_on_terminal(launcher=["nohup"])
    wait_for("out/best.layout")
    os.close(keyboard)
    wrapper.send_signal(signal.SIGHUP)  # A shell passes the hangup on to its jobs.
    expect(finish_unasked(wrapper), 0)
    last_line = Path("nohup.out").read_text().splitlines()[-1]
    expect(last_line, "out/best.layout: layout 3, which scores 3")

def test_closing_the_progress_pipe_changes_nothing_else():
    wrapper = start(stdout=subprocess.PIPE, stderr=subprocess.PIPE)
    expect(wrapper.stderr.readline(), b"layout 1 scores 1\n")
    wrapper.stderr.close()
    expect(finish_unasked(wrapper), 0)
    expect(wrapper.stdout.read(), b"out/best.layout: layout 3, which scores 3\n")

def test_closing_a_pipe_that_has_all_the_output_still_delivers():
    wrapper = start(stdout=subprocess.PIPE, stderr=subprocess.STDOUT)
    expect(wrapper.stdout.readline(), b"layout 1 scores 1\n")
    wrapper.stdout.close()
    expect(finish_unasked(wrapper), -signal.SIGPIPE)

def fill(stream):
    """Writes to a stream until it takes no more."""
    os.set_blocking(stream, False)
    try:
        while True:
            os.write(stream, b"\n")
    except BlockingIOError:
        os.set_blocking(stream, True)

def test_a_reader_that_stalls_holds_up_nothing():
    reader, writer = os.pipe()
    fill(writer)
    wrapper = start(stdout=subprocess.DEVNULL, stderr=writer)
    touch("offer-2", "offer-3")
    wait_for("checking-3")
    os.close(reader)
    expect(finish_unasked(wrapper), 0)

def expect_whole_run_unread(reader, writer, resume=lambda: None):
    """Expects a run to get through its stop while nobody reads, and then to show every line."""
    touch("offer-2", "offer-3")
    wrapper = start(stdout=subprocess.DEVNULL, stderr=writer)
    wait_for("checking-3")
    wait_until("3 is the best", lambda: "best 3" in history())
    wrapper.terminate()
    wait_until("all is checked", lambda: not Path("out/copies").exists())
    expect_delivered(1, 2, 3, 9)

    resume()
    shown = b""
    while b"a gain of 6" not in shown:
        assert select.select([reader], [], [], 30)[0], f"it only showed {shown.strip()}"
        shown += os.read(reader, 1 << 16)
    expect(wrapper.wait(30), -signal.SIGTERM)
    expect(shown.decode().strip().splitlines(), [
        "layout 1 scores 1",
        "layout 2 scores 2, a gain of 1",
        "layout 3 scores 3, a gain of 1",
        "asking the optimizer to stop, since the run was interrupted",
        "layout 4 scores 9, a gain of 6",
    ])

def test_a_whole_run_goes_on_behind_a_full_pipe():
    reader, writer = os.pipe()
    fill(writer)
    expect_whole_run_unread(reader, writer)

def test_a_whole_run_goes_on_behind_a_full_socket():
    reader, writer = (end.detach() for end in socket.socketpair())
    fill(writer)
    expect_whole_run_unread(reader, writer)

def test_a_whole_run_goes_on_behind_a_stopped_terminal():
    screen, device = pty.openpty()
    termios.tcflow(device, termios.TCOOFF)  # As Ctrl-S does.
    expect_whole_run_unread(screen, device, lambda: termios.tcflow(device, termios.TCOON))

# It has a worker in its group, one in a group of its own, and a daemon, and it floods the checker.
FLOODER = """
export signals='TERM INT HUP USR1 USR2'
trap 'touch asked; while [ -e hold-exit ]; do sleep 0.02; done; offer field99 99; exit' $signals
worker='trap "" $signals; echo $$ >> pids; echo $$ > $0; exec sleep 60'
sh -c "$worker" worker &
timeout 60 sh -c "$worker" other-group &
(setsid sh -c "$worker" daemon &)
until [ -s worker ] && [ -s other-group ] && [ -s daemon ]; do sleep 0.02; done
echo $$ | tee -a pids > optimizer
for score in $(seq 11); do offer field$score $score; done
wait
"""

FLOODERS = ["optimizer", "worker", "other-group", "daemon"]

def paused():
    def is_paused(name):
        try:
            return ") T " in Path("/proc", Path(name).read_text().strip(), "stat").read_text()
        except (FileNotFoundError, ProcessLookupError):
            return False

    return [name for name in FLOODERS if is_paused(name)]

def start_paused(stop_signal="term", grace="1s", reached=FLOODERS):
    """Returns the wrapper and its keyboard, once the first check has held things up for a pause."""
    touch("hold-1")
    wrapper, keyboard = start_on_terminal(FLOODER, f"--signal {stop_signal} --grace {grace}")
    wait_for("checking-1")
    wait_until(f"{reached} are paused", lambda: paused() == reached)
    return wrapper, keyboard

def expect_pause_reaches(stop_signal, reached):
    wrapper, _ = start_paused(stop_signal, reached=reached)
    time.sleep(0.2)
    expect(paused(), reached)
    os.remove("hold-1")
    wait_until("all go on", lambda: not paused())
    wrapper.terminate()
    expect(wrapper.wait(30), -signal.SIGTERM)
    expect_delivered(*range(1, 12), 99)

def test_a_pause_reaches_all_that_sigterm_would():
    expect_pause_reaches("term", FLOODERS)

def test_a_pause_reaches_all_that_sigint_would():
    expect_pause_reaches("int", FLOODERS)

def test_a_pause_reaches_all_that_sighup_would():
    expect_pause_reaches("hup", FLOODERS)

def test_a_pause_reaches_only_the_group_that_sigusr1_would():
    expect_pause_reaches("usr1", ["optimizer", "worker"])

def test_a_pause_reaches_only_the_group_that_sigusr2_would():
    expect_pause_reaches("usr2", ["optimizer", "worker"])

def test_ctrl_c_ends_a_pause_and_a_second_leaves_nothing():
    touch("hold-exit")
    wrapper, keyboard = start_paused(grace="1m")
    os.write(keyboard, CTRL_C)
    wait_for("asked")
    time.sleep(0.5)
    expect(paused(), [])
    os.write(keyboard, CTRL_C)
    expect(wrapper.wait(10), -signal.SIGINT)
    wait_until("nothing is left", lambda: not still_running())

def test_killing_the_wrapper_leaves_nothing_paused():
    wrapper, _ = start_paused(grace="1m")
    wrapper.kill()
    wait_until("nothing is left", lambda: not still_running())

def test_a_failure_during_a_pause_stops_the_optimizer_in_good_order():
    wrapper, _ = start_paused()
    os.mkdir("out/best.layout")
    os.remove("hold-1")
    expect(wrapper.wait(30), 3)
    expect(Path("asked").exists(), True)
    expect(still_running(), [])

def test_workers_go_on_for_their_grace_period_if_the_optimizer_dies_in_a_pause():
    wrapper, _ = start_paused(grace="2s")
    os.kill(int(Path("optimizer").read_text()), signal.SIGKILL)
    wait_until("all go on", lambda: not paused())
    expect(Path("daemon").read_text().strip() in still_running(), True)
    os.remove("hold-1")
    expect(wrapper.wait(30), 3)
    expect_delivered(*range(1, 12))

run_tests(globals())
