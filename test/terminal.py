#!/usr/bin/env python3
# From a terminal, the tool does just what it does without one.
import os, signal

BRIEFLY = ["--cases", "cases", "--repeats", "2", "--room", "1G", "--step", "1G", "--timeout", "3s"]

# Ways to use the terminal, and the tool's exit code for each.
SOLUTIONS = {
    "stty sane </dev/tty; cat": 0,
    "cat; read x </dev/tty": 1,
    "read x </dev/tty; cat": 0,
    "echo hello >/dev/tty && cat": 1,
    "trap '' TTOU; stty sane </dev/tty && cat": 1,
    "stty sane </dev/tty & wait; cat": 0,
    "true </dev/tty || cat": 0,
}


def read(name):
    with open(name) as file:
        return file.read()


def write(name, text):
    with open(name, "w") as file:
        file.write(text)


def start(arguments, terminal=None):
    """Starts the tool as a shell starts a job, with its output in the files out and err."""
    tool = os.fork()
    if tool == 0:
        os.setpgid(0, 0)
        if terminal:
            signal.signal(signal.SIGTTOU, signal.SIG_IGN)
            os.tcsetpgrp(0, os.getpid())
        for name in "SIGINT", "SIGTSTP", "SIGTTIN", "SIGTTOU", "SIGPIPE":
            signal.signal(getattr(signal, name), signal.SIG_DFL)
        for stream, name in (1, "out"), (2, "err"):
            os.dup2(os.open(name, os.O_WRONLY | os.O_CREAT | os.O_TRUNC), stream)
        os.execv(os.environ["PROGRAM"], ["memlimit", *arguments])
    return tool


def run(arguments, terminal=None):
    """Returns the exit code, the errors, and the report's first lines, which have no times."""
    _, status = os.waitpid(start(BRIEFLY + arguments, terminal), 0)
    return os.waitstatus_to_exitcode(status), read("err"), read("out").splitlines()[:2]


def open_terminal():
    """Gives this session a terminal, as its standard input. Returns the side that keys go in."""
    keyboard, terminal = os.openpty()
    os.dup2(os.open(os.ttyname(terminal), os.O_RDWR), 0)
    return keyboard


# The rest runs in a session of its own, which has no terminal at first.
if session := os.fork():
    raise SystemExit(os.waitpid(session, 0)[1] != 0)
os.setsid()
signal.alarm(240)
os.mkdir("cases")
write("cases/a.in", "hi\n")
write("cases/a.out", "hi\n")

write("list", "accept ann sh -c 'stty sane </dev/tty; cat'\n")
commands = [(["sh", "-c", script], code) for script, code in SOLUTIONS.items()]
commands.append((["--margin", "0", "--solutions", "list"], 0))
without_terminal = [run(command) for command, _ in commands]

terminal = open_terminal()
for (command, code), expected in zip(commands, without_terminal):
    result = run(command, terminal)
    assert result == expected and result[:2] == (code, ""), (command, result, expected)
