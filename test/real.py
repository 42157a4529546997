#!/usr/bin/env python3
"""Traces real programs with strace, and checks the report against what the kernel says."""
import json
import os
import re
import shutil
import signal
import subprocess
import sys

# Does random things to handles in a chain of processes, each of which may start a new program.
# The last one asks the kernel what it's left holding, and writes that to `truth`.
SHUFFLER = """
import json, os, random, socket, sys
seed, generation = int(sys.argv[1]), int(sys.argv[2])
rng = random.Random(seed * 100 + generation)

def held():
    links = {}
    for number in range(3, 200):
        try:
            name = os.path.basename(os.readlink(f"/proc/self/fd/{number}"))
        except FileNotFoundError:
            continue
        if name.startswith("data-"):
            links[number] = name
    return links

for step in range(30):
    numbers = list(held())
    kind = rng.randrange(7) if numbers else 0
    if kind <= 1:
        os.open(f"data-{generation}-{step}", os.O_CREAT)
    elif kind == 2:
        os.close(rng.choice(numbers))
    elif kind == 3:
        os.dup(rng.choice(numbers))
    elif kind == 4:
        os.dup2(rng.choice(numbers), rng.randrange(20, 30))
    elif kind == 5:
        os.set_inheritable(rng.choice(numbers), rng.random() < 0.8)
    else:
        left, right = socket.socketpair()
        sent = rng.choice(numbers)
        socket.send_fds(left, [b"x"], [sent])
        os.close(sent)
        if os.fork():
            os._exit(0)
        socket.recv_fds(right, 1, 1)
        left.close()
        right.close()

if generation < 3:
    os.execv(sys.executable, [sys.executable, "-S", sys.argv[0], str(seed), str(generation + 1)])
with open("truth", "w") as truth:
    json.dump(sorted(set(held().values())), truth)
os._exit(0)
"""

# Makes each kind of handle, with and without the mark, and starts a program from a second thread.
# That program asks the kernel which numbers it still has.
MAKER = """
import ctypes, fcntl, json, os, socket, sys, threading, time
if len(sys.argv) > 1:
    numbers = [number for number in range(3, 200) if os.path.lexists(f"/proc/self/fd/{number}")]
    with open("truth", "w") as truth:
        json.dump(numbers, truth)
    os._exit(0)

libc = ctypes.CDLL(None)
pair = (ctypes.c_int * 2)()
server = socket.create_server(("127.0.0.1", 0))
clients = [socket.create_connection(server.getsockname()) for _ in range(2)]
for mark in [0, os.O_CLOEXEC]:
    file = libc.open(b"maker.py", mark)
    libc.pipe2(pair, mark)
    libc.socket(socket.AF_UNIX, socket.SOCK_STREAM | mark, 0)
    libc.socketpair(socket.AF_UNIX, socket.SOCK_STREAM | mark, 0, pair)
    libc.accept4(server.fileno(), None, None, mark)
    libc.epoll_create1(mark)
    libc.eventfd(0, mark)
    libc.signalfd(-1, bytes(128), mark)
    libc.timerfd_create(0, mark)
    libc.inotify_init1(mark)
    libc.memfd_create(b"memory", 1 if mark else 0)
    libc.dup3(file, 101 if mark else 100, mark)
    fcntl.fcntl(file, fcntl.F_DUPFD_CLOEXEC if mark else fcntl.F_DUPFD, 110)
terminal = libc.open(b"/dev/ptmx", os.O_RDWR | os.O_NOCTTY)
libc.unlockpt(terminal)
made = [libc.ioctl(terminal, 0x5441, os.O_RDWR | os.O_NOCTTY | mark) for mark in [0, os.O_CLOEXEC]]
made.append(libc.syscall(444, b"\\1" + bytes(7), 8, 0))  # landlock_create_ruleset
libc.syscall(444, None, 0, 1)  # This only returns a version.
if os.uname().machine == "x86_64":
    made.append(libc.syscall(321, 0, (ctypes.c_int * 4)(2, 4, 4, 1), 16))  # bpf(BPF_MAP_CREATE)
for number in made:
    libc.dup(number)
for number in range(120, 128):
    os.dup2(file, number)
os.closerange(121, 123)
if hasattr(libc, "close_range"):
    libc.close_range(125, 126, 4)  # CLOSE_RANGE_CLOEXEC

threading.Thread(target=os.execv, args=(sys.executable, [sys.executable, "-S", "maker.py", "ask"])).start()
time.sleep(60)
"""

# Opens files until it runs out, asks the kernel what it has, and then closes them all.
GLUTTON = """
import json, os, resource
os.makedirs("data", exist_ok=True)
resource.setrlimit(resource.RLIMIT_NOFILE, (200, 200))
try:
    for count in range(200):
        os.open("data/" + "".join("abcdefghij"[int(digit)] for digit in str(count)), os.O_CREAT)
except OSError:
    links = {number: os.readlink(f"/proc/self/fd/{number}") for number in range(3, 200)}
os.closerange(3, 200)
with open("truth", "w") as truth:
    json.dump([[str(number), os.path.basename(link)] for number, link in links.items() if "/data/" in link], truth)
"""


# Each of these hangs until an alarm goes off.
DEAF_PARENT = """
import signal, subprocess
subprocess.Popen(["dd", "if=/dev/zero", "bs=1M"], stdout=subprocess.PIPE,
                 preexec_fn=lambda: signal.alarm(2)).wait()
"""

FORGETFUL_PARENT = """
import os, signal, subprocess, threading
threading.Thread().start()
reader, writer = os.pipe()
subprocess.run(["true"], stdout=writer)
signal.alarm(2)
os.read(reader, 1)
"""


def report_on(command, options, exit_code=0):
    """Traces a command, to a file if the options say so and otherwise to standard error."""
    with open("stderr", "w") as stderr:
        traced = subprocess.run(["strace", "-f", *options, *command], stdout=subprocess.DEVNULL,
                                stderr=stderr, timeout=120)
    assert traced.returncode == exit_code, traced
    trace = "trace" if "-o" in options else "stderr"
    done = subprocess.run([os.environ["PROGRAM"], trace], capture_output=True, text=True)
    assert done.returncode == 1 and "Warnings" not in done.stdout, done
    return done.stdout


def report_when_asked():
    """Replays the trace only as far as the moment when the kernel was asked. Returns the report, the
    process that asked and the kernel's answer."""
    with open("trace") as trace:
        lines = trace.readlines()
    end = next(at for at, line in enumerate(lines) if '"truth"' in line)
    pid = lines[end].split()[0]
    report = subprocess.run([os.environ["PROGRAM"]], input="".join(lines[:end]),
                            capture_output=True, text=True).stdout
    with open("truth") as truth:
        return report, pid, json.load(truth)


def check_open_files_match_the_kernel(seed, options):
    report_on([sys.executable, "-S", "shuffler.py", str(seed), "0"], options)
    report, pid, expected = report_when_asked()

    # Parents that are slow to exit may still have files too, so only the last process's are compared.
    found = re.findall(rf"(data-\d+-\d+), opened at line \d+: still open in.* {pid} ", report)
    assert expected and sorted(found) == expected, (seed, options, sorted(found), expected)


def check_handles_after_exec_match_the_kernel(options):
    report_on([sys.executable, "-S", "maker.py"], options)
    report, pid, expected = report_when_asked()
    numbers = map(int, re.findall(rf"{pid} \(\S+\) +(\d+) +still open", report))
    found = sorted(number for number in numbers if number > 2)
    early = re.findall(r"^#\d+ +(?:before|not seen) .*\) +(\d+) ", report, re.MULTILINE)
    assert all(int(number) <= 2 for number in early), (options, early)
    assert len(expected) > 15 and found == expected, (options, found, expected)


def advised_filter():
    """Returns the calls that the program says to trace, when it finds that a close is missing."""
    report = subprocess.run([os.environ["PROGRAM"]], input='open("a", O_RDONLY) = 3\n' * 2,
                            capture_output=True, text=True).stdout
    return re.search(r"Trace at least (.*)\.", report)[1]


def check_a_leak_and_a_background_job(options):
    script = "exec 7< shuffler.py; answer=$(sleep 2 7<&- & echo done); echo $answer | cat"
    report = report_on(["sh", "-c", script], options)
    assert re.search(r"Proven leaks: 1\n  1 file opened in sh by open\w*: \S*shuffler.py", report), report
    assert "Pipes kept from ending: 1\n" in report, report
    assert re.search(r"Kept open by \d+ \(sleep\), a child of \d+ \(sh\).* never wrote", report), report


def check_a_job_that_holds_a_reopened_pipe(options):
    for script, reader in [("exec > >(tee log); sleep 2 & echo hi", "tee"), ("cat <(sleep 2 & echo hi)", "cat")]:
        report = report_on(["bash", "-c", script], options)
        assert "Pipes kept from ending: 1\n" in report, report
        assert re.search(rf"\({reader}\) waited to read.*\n.*\n +Kept open by \d+ \(sleep\)", report), report


def check_a_process_that_runs_out(options):
    report = report_on([sys.executable, "-S", "-c", GLUTTON], options)
    with open("truth") as truth:
        expected = json.load(truth)
    section = report[report.index("Out of handles: 1\n"):]
    assert re.search(rf"\n    {len(expected)} handles opened in \S+ by open\w*: \S*data/\*\n", section), section
    found = re.findall(r"handle (\d+): #\d+ \S*data/(\w+),", section)
    assert len(expected) > 150 and list(map(list, found)) == expected, (options, found, expected)


def check_a_large_write(options):
    report = report_on([sys.executable, "-S", "-c", DEAF_PARENT], options)
    assert "Pipes kept from ending: 1\n" in report, report
    assert re.search(r"\(dd\) waited to write to handle 1.*\n.*\n +Kept open by .* never read", report), report


def check_a_threaded_parent(options):
    report = report_on([sys.executable, "-S", "-c", FORGETFUL_PARENT], options, -signal.SIGALRM)
    seconds = re.search(r"waited to read .*\((\S+) s\)\.\n.*\n +Kept open by .* itself", report)
    assert seconds and float(seconds[1]) > 0.1, report


def check_a_kill_that_only_a_wait_shows():
    script = "exec 7< shuffler.py; sleep 60 & exec 7<&-; kill -9 $!; wait"
    report = report_on(["sh", "-c", script], ["-o", "trace", "-e", "signal=none"])
    assert re.search(r"shuffler.py, opened at line \d+: .* was killed at line", report), report


if not shutil.which("strace") or subprocess.run(["strace", "-o", "trace", "true"]).returncode != 0:
    with open(os.environ["SKIP_FILE"], "w") as reason:
        reason.write("strace isn't installed, or isn't allowed to trace")
    sys.exit(0)

with open("shuffler.py", "w") as shuffler:
    shuffler.write(SHUFFLER)
for seed, options in enumerate([[], ["-yy"], ["-tt", "-T"], ["-r", "-i", "-qq"]]):
    check_open_files_match_the_kernel(seed, ["-o", "trace", "-e", "trace=!readlink", *options])
with open("maker.py", "w") as maker:
    maker.write(MAKER)
for options in [[], ["-yy", "-qq"]]:
    check_handles_after_exec_match_the_kernel(["-o", "trace", *options])
for options in [["-o", "trace", "-y", "-ttt"], [], ["-q"]]:
    check_a_leak_and_a_background_job(options)
for options in [["-o", "trace"], ["-o", "trace", "-y"]]:
    check_a_job_that_holds_a_reopened_pipe(options)
check_handles_after_exec_match_the_kernel(["-o", "trace", "-e", f"trace={advised_filter()}"])
for options in [["-o", "trace"], ["-o", "trace", "-y", "-tt", "-T"]]:
    check_a_process_that_runs_out(options)
for options in [["-o", "trace"], ["-o", "trace", "-e", "signal=none"]]:
    check_a_large_write(options)
for options in [["-tt"], ["-tt", "-T"], ["-r"]]:
    check_a_threaded_parent(["-o", "trace", *options])
check_a_kill_that_only_a_wait_shows()
