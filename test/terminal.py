#!/usr/bin/env python3
# From a terminal, the tool does just what it does without one, and Ctrl-C and Ctrl-Z work.
import fcntl, os, signal, time

BRIEFLY = ["--cases", "cases", "--repeats", "2", "--room", "1G", "--step", "1G"]
CTRL_C, CTRL_D, CTRL_Z = b"\x03", b"\x04", b"\x1a"

# Ways to use the terminal, and the tool's exit code for each.
SOLUTIONS = {
    "stty sane </dev/tty; cat": 0,
    "cat; read x </dev/tty": 1,
    "read x </dev/tty; cat": 0,
    "echo hello >/dev/tty && cat": 1,
    "trap '' TTOU; stty sane </dev/tty && cat": 1,
    "stty sane </dev/tty & wait; cat": 0,
    "true </dev/tty || cat": 0,
}


def read(name):
    with open(name) as file:
        return file.read()


def write(name, text):
    with open(name, "w") as file:
        file.write(text)


def start(arguments, terminal=None):
    """Starts the tool as a shell starts a job, with its output in the files out and err."""
    tool = os.fork()
    if tool == 0:
        os.setpgid(0, 0)
        if terminal:
            signal.signal(signal.SIGTTOU, signal.SIG_IGN)
            os.tcsetpgrp(0, os.getpid())
        for name in "SIGHUP", "SIGINT", "SIGTSTP", "SIGTTIN", "SIGTTOU", "SIGPIPE":
            signal.signal(getattr(signal, name), signal.SIG_DFL)
        for stream, name in (1, "out"), (2, "err"):
            os.dup2(os.open(name, os.O_WRONLY | os.O_CREAT | os.O_TRUNC), stream)
        os.execv(os.environ["PROGRAM"], ["memlimit", *BRIEFLY, *arguments])
    return tool


def finish(tool):
    """Returns the exit code, the errors, and the report's first lines, which have no times."""
    _, status = os.waitpid(tool, 0)
    return os.waitstatus_to_exitcode(status), read("err"), read("out").splitlines()[:2]


def open_terminal():
    """Gives this session a terminal, as its standard input. Returns the side that keys go in."""
    keyboard, terminal = os.openpty()
    os.dup2(os.open(os.ttyname(terminal), os.O_RDWR), 0)
    return keyboard


def wait_until(condition):
    deadline = time.monotonic() + 20
    while not condition():
        assert time.monotonic() < deadline, "waited too long"
        time.sleep(0.01)


def is_run_dead():
    with open("lock") as lock:
        try:
            fcntl.flock(lock, fcntl.LOCK_EX | fcntl.LOCK_NB)
            return True
        except BlockingIOError:
            return False


def start_held(terminal):
    """Each run adds a line to the file runs, leaves a daemon, and lasts until go isn't empty."""
    write("runs", "")
    write("go", "")
    script = "exec 9>lock; flock 9; setsid sleep 60 & echo >>runs; until [ -s go ]; do sleep 0.01; done; cat"
    tool = start(["sh", "-c", script], terminal)
    wait_until(lambda: read("runs"))
    return tool


def suspend(tool, terminal):
    os.write(terminal, CTRL_Z)
    _, status = os.waitpid(tool, os.WUNTRACED)
    assert os.WIFSTOPPED(status) and os.WSTOPSIG(status) == signal.SIGTSTP, status


def check_ctrl_c(terminal):
    tool = start_held(terminal)
    os.write(terminal, CTRL_C)
    assert finish(tool) == (-signal.SIGINT, "", [])
    assert is_run_dead()


def check_ctrl_z(terminal):
    """The solution runs on, its daemon is killed, and no run begins until the tool is resumed."""
    tool = start_held(terminal)
    for _ in range(3):
        suspend(tool, terminal)
        os.killpg(tool, signal.SIGCONT)
        time.sleep(0.3)
    suspend(tool, terminal)
    write("go", "go")
    wait_until(is_run_dead)
    time.sleep(0.5)
    assert read("runs") == "\n"
    os.killpg(tool, signal.SIGCONT)
    assert finish(tool)[:2] == (0, "")


def check_kill(terminal, kind, is_suspended):
    tool = start_held(terminal)
    if is_suspended:
        suspend(tool, terminal)
    os.kill(tool, kind)
    os.kill(tool, signal.SIGCONT)
    assert finish(tool) == (-kind, "", [])
    wait_until(is_run_dead)


# The rest runs in a session of its own, which has no terminal at first.
if session := os.fork():
    raise SystemExit(os.waitpid(session, 0)[1] != 0)
os.setsid()
signal.alarm(240)
os.mkdir("cases")
write("cases/a.in", "hi\n")
write("cases/a.out", "hi\n")

write("list", "accept ann sh -c 'stty sane </dev/tty; cat'\n")
commands = [(["sh", "-c", script], code) for script, code in SOLUTIONS.items()]
commands.append((["--margin", "0", "--solutions", "list"], 0))
without_terminal = [finish(start(command)) for command, _ in commands]

terminal = open_terminal()
check_ctrl_c(terminal)
check_ctrl_z(terminal)
for kind in signal.SIGTERM, signal.SIGHUP, signal.SIGKILL:
    for is_suspended in False, True:
        check_kill(terminal, kind, is_suspended)

for (command, code), expected in zip(commands, without_terminal):
    result = finish(start(command, terminal))
    assert result == expected and result[:2] == (code, ""), (command, result, expected)

# The solution still gets its arguments and variables, in any bytes.
os.environb[b"COURSE"] = b"\xe9"
script = 'printf "[%s]" "$COURSE" "$@" >seen; cat'
assert finish(start(["sh", "-c", script, "sh", "", b"-a \xff"], terminal))[:2] == (0, "")
assert open("seen", "rb").read() == b"[\xe9][][-a \xff]"

# A list may come from a pipe, or be typed.
source, sink = os.pipe()
os.write(sink, b"accept ann cat\n")
os.close(sink)
os.set_inheritable(source, True)
os.write(terminal, b"accept ann cat\n" + CTRL_D)
for name in f"/dev/fd/{source}", "/dev/stdin":
    assert finish(start(["--margin", "0", "--solutions", name], terminal))[:2] == (0, "")

code, errors, _ = finish(start(["./missing"], terminal))
assert code == 2 and errors.startswith("memlimit: can't run") and errors.count("\n") == 1
