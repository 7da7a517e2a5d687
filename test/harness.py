"""What the Python scripts here share. With no #! line, this isn't run as a test itself."""
import csv, os, subprocess, sys, tempfile, time
from pathlib import Path

HELPERS = (Path(__file__).parent / "helpers.sh").read_text()

# It passes only a whole layout, such as `put` saves.
CHECKER = 'grep -qx end "$0" && head -n 1 "$0"'

def expect(actual, expected):
    assert actual == expected, f"expected {expected!r}, but got {actual!r}"

def wait_until(what, condition):
    deadline = time.monotonic() + 30
    while not condition():
        assert time.monotonic() < deadline, f"gave up waiting until {what}"
        time.sleep(0.02)

def wait_for(path):
    wait_until(f"{path} exists", Path(path).exists)

def layout(score):
    """Returns what `put` saves for that score."""
    return f"{score}\nend\n"

def shell(script):
    """Returns the command for a shell script, which can call the functions in helpers.sh."""
    return ["sh", "-c", HELPERS + script]

def do(script, folder):
    subprocess.run(["sh", "-ec", script], cwd=folder, check=True)

def new_folder(setup=""):
    """Returns a new folder, which the `setup` script has prepared."""
    folder = Path(os.path.relpath(tempfile.mkdtemp(dir=".")))
    do(setup, folder)
    return folder

started = []

class Run:
    """A run of the built program, $PROGRAM, which starts at once in `folder` or in a new one.

    `optimizer` and `checker` are commands, and `launcher` is one that runs the program.
    `time_limit` is a --max-time that mustn't be reached. Any other arguments go to Popen.
    """

    def __init__(self, optimizer, options, checker=("sh", "-c", CHECKER), folder=None, out="out",
                 time_limit=None, launcher=(), **popen):
        self.folder, self.out, self.time_limit = folder or new_folder(), out, time_limit
        command = [*launcher, os.environ["PROGRAM"], "--out", out, "--check", checker[0]]
        for argument in checker[1:]:
            command += ["--check-arg", argument]
        if time_limit:
            command += ["--max-time", time_limit]
        command += options.split() if isinstance(options, str) else options
        popen = dict(stdout=subprocess.PIPE, stderr=subprocess.PIPE, text=True) | popen
        self.wrapper = subprocess.Popen(command + optimizer, cwd=self.folder, **popen)
        started.append(self.wrapper)

    def finish(self, code=0, timeout=None):
        """Waits for the run to end with that exit code, and keeps its `printed` and `err` text."""
        self.printed, self.err = self.wrapper.communicate(timeout=timeout)
        assert self.wrapper.returncode == code, f"exit code {self.wrapper.returncode}: {self.err}"
        assert not (self.time_limit and "time is up" in self.err), self.err
        return self

    def read(self, name):
        return (self.folder / name).read_text()

    def names(self, folder="."):
        return sorted(path.name for path in (self.folder / folder).glob("*"))

    def history(self):
        """Returns each row's file, and its score or why it was rejected."""
        rows = history_rows(self.folder / self.out)
        return [f"{row['file']} {row['score'] or row['reason']}" for row in rows]

def history_rows(out):
    with open(Path(out, "history.csv")) as file:
        return list(csv.DictReader(file))

def run_tests(names):
    """Runs each test_ function in a folder of its own, and kills any run that it leaves."""
    top = Path.cwd()
    for name, test in list(names.items()):
        if not name.startswith("test_"):
            continue
        print(name, file=sys.stderr)
        os.chdir(tempfile.mkdtemp(dir=top))
        try:
            test()
        finally:
            while started:
                wrapper = started.pop()
                wrapper.kill()
                wrapper.wait()
