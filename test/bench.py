"""What the Python scripts share. Each of them tries the built wrapper, $PROGRAM, on one subject.

The helpers act on the printer that was set up last, whose folder is in $LABEL_PACER_DIR.
"""
import contextlib
import ctypes
import fcntl
import json
import os
import signal
import subprocess
import tempfile
import time

PROGRAM = os.environ["PROGRAM"]
PATIENCE = 120  # seconds, after which the line counts as blocked
PIPES = {"stdin": subprocess.PIPE, "stdout": subprocess.PIPE, "stderr": subprocess.PIPE}
STOP_SIGNALS = [signal.SIGINT, signal.SIGTERM, signal.SIGHUP]
GAVE_UP = (124, b"", b"label-pacer: gave up waiting, and nothing was sent\n")
started = []


def run_tests(names):
    """Runs a script's tests, each in an empty folder, and kills whatever each one has started."""
    top = os.getcwd()
    for name, test in list(names.items()):
        if name.startswith("test_"):
            os.chdir(tempfile.mkdtemp(prefix=name, dir=top))
            try:
                test()
            finally:
                while started:
                    leftover = started.pop()
                    leftover.kill()
                    leftover.wait()


def wait_until(condition):
    deadline = time.monotonic() + PATIENCE
    while not condition():
        assert time.monotonic() < deadline
        time.sleep(0.005)


def uptime_us():
    return time.clock_gettime_ns(time.CLOCK_BOOTTIME) // 1000


def use_folder(folder=None):
    """Has the wrappers use this folder, or else a new one."""
    os.environ["LABEL_PACER_DIR"] = os.path.abspath(folder or tempfile.mkdtemp(dir="."))


def line_file():
    return os.environ["LABEL_PACER_DIR"] + "/line.json"


def set_limit(interval, burst):
    setup = [PROGRAM, "setup", "--interval", interval, "--burst", str(burst)]
    subprocess.run(setup, check=True, timeout=PATIENCE)


def set_up(interval, burst, folder=None):
    """Sets up a new printer as a user does, so its bucket starts empty."""
    use_folder(folder)
    set_limit(interval, burst)


def set_up_idle(burst, interval_us=1000, folder=None):
    """Leaves a new printer's file from an earlier boot, so its bucket has filled since this one."""
    use_folder(folder)
    os.makedirs(os.environ["LABEL_PACER_DIR"], exist_ok=True)
    bucket = {"limit": {"interval": interval_us, "burst": burst}, "empty_at": 0}
    with open(line_file(), "w") as file:
        json.dump({"boot": "an earlier boot", "bucket": bucket, "waiting": []}, file)


def empty_at():
    with open(line_file()) as file:
        return json.load(file)["bucket"]["empty_at"]


@contextlib.contextmanager
def lock():
    """Holds the wrappers' lock."""
    descriptor = os.open(os.environ["LABEL_PACER_DIR"], os.O_RDONLY)

    def can_lock():
        try:
            fcntl.flock(descriptor, fcntl.LOCK_EX | fcntl.LOCK_NB)
        except BlockingIOError:
            return False
        return True

    wait_until(can_lock)
    yield
    os.close(descriptor)


def status():
    return subprocess.check_output([PROGRAM, "status"], text=True)


def pids_in_line():
    """The running job, if there is one, and then the waiters."""
    return [int(row.split()[1]) for row in status().splitlines()[2:]]


def wait_for_line_of(count):
    wait_until(lambda: len(pids_in_line()) == count)


def start(*arguments, **options):
    """Starts a wrapper. Its pipes have no buffers, so `outcome` gets all that's left in them."""
    started.append(subprocess.Popen([PROGRAM, *arguments], bufsize=0, **options))
    return started[-1]


def start_job(labels, *command, **options):
    return start("run", str(labels), *command, **options)


def start_feed(data, *arguments, **options):
    """Starts `feed`, and gives it all its input."""
    feed = start("feed", *arguments, **{**PIPES, **options})
    assert feed.stdin.write(data) == len(data)
    feed.stdin.close()
    feed.stdin = None
    return feed


def hold_printer(labels=1, script="echo; cat", **options):
    """Starts a job that runs until its input is closed, and waits for it to print a line."""
    pipes = {"stdin": subprocess.PIPE, "stdout": subprocess.PIPE}
    holder = start_job(labels, "sh", "-c", script, **pipes, **options)
    assert holder.stdout.readline() == b"\n"
    return holder


def outcome(process, data=None):
    """Gives it this input, and returns its exit code and all that it and its commands printed."""
    output, error = process.communicate(data, timeout=PATIENCE)
    return process.returncode, output, error


def is_suspended(process):
    with open(f"/proc/{process.pid}/stat") as stat:
        return stat.read().rpartition(")")[2].split()[0] == "T"


def lookouts(process):
    """The live processes that are watching for this one's end."""
    found = []
    for pid in filter(str.isdigit, os.listdir("/proc")):
        with contextlib.suppress(OSError), open(f"/proc/{pid}/cmdline", "rb") as words:
            if f"\0lookout\0{process.pid}\0".encode() in words.read():
                found.append(int(pid))
    return found


def the_lookout(process):
    wait_until(lambda: lookouts(process))
    [lookout] = lookouts(process)
    return lookout


def run_feed(data, *arguments, **options):
    """Runs `feed` to its end, and returns its outcome."""
    return outcome(start("feed", *arguments, **PIPES, **options), data)


def stopped_at(number, total):
    advice = f"so check the printer and go on with --from {number}"
    return f"label-pacer: stopped at label {number} of {total}, {advice}\n".encode()


def as_shell_job():
    """Lets a new process be suspended by Ctrl-Z, as an interactive shell does."""
    os.setpgrp()
    signal.signal(signal.SIGTSTP, signal.SIG_DFL)


def as_foreground_job():
    """Also has it heed the signals that stop a program, even if this script ignores them."""
    as_shell_job()
    for number in [*STOP_SIGNALS, signal.SIGQUIT]:
        signal.signal(number, signal.SIG_DFL)


def adopt_orphans():
    """Has a new process adopt its descendants' orphans, as a container's first process does."""
    set_child_subreaper = 36
    assert ctypes.CDLL(None).prctl(set_child_subreaper, 1, 0, 0, 0) == 0
