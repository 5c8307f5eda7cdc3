"""What the scripts share. Each runs in an empty folder, with the built program in $PROGRAM."""
import atexit
import collections
import contextlib
import hashlib
import os
import pty
import signal
import stat
import subprocess
import sys
import threading
import time

PROGRAM = os.environ["PROGRAM"]
IMPORTS = "import os, sys, time"
SAVE_FRAME = 'open(f"link/{frame}", "w").close()'  # a step for frame_writer


def start(command, **options):
    """Starts a process that's killed when the script ends."""
    process = subprocess.Popen(command, text=True, **options)
    atexit.register(process.kill)
    return process


def start_python(code, **options):
    """Starts some Python, for which os, sys and time have been imported."""
    return start([sys.executable, "-c", f"{IMPORTS}\n{code}"], **options)


def start_when_ready(code):
    """The same, but it waits for the code to print a line."""
    process = start_python(code, stdout=subprocess.PIPE)
    assert process.stdout.readline(), "it ended before it was ready"
    return process


def frame_writer(*steps, frames=6000, setup="", ending=""):
    """Returns the code of a writer that takes these steps for each `frame`. It links its pid to ./pid."""
    loop = [f"for frame in range({frames}):", *(f"    {step}" for step in steps)]
    return "\n".join([setup, 'os.symlink(str(os.getpid()), "pid")', *loop, ending])


def new_lab(name):
    """Enters a new folder that has an empty tree, old/, and a link to it."""
    os.chdir(new_lab.home)
    os.makedirs(f"{name}/old")
    os.chdir(name)
    os.symlink("old", "link")


new_lab.home = os.getcwd()


def move_command(writer, *options, tree="old", destination="new"):
    # The default limit is generous, since a busy test machine can take seconds to sync.
    limit = [] if "--max-pause" in options else ["--max-pause", "60s"]
    watch = [] if "--watch" in options else ["--watch", "100ms"]
    return [PROGRAM, "move", tree, destination, "--link", "link", "--pid", str(writer.pid), *limit, *watch, *options]


def copy_only(patience="0s"):
    """The options for a move that only makes passes, since no pause fits in a microsecond."""
    return ["--max-pause", "1us", "--patience", patience]


def copy_without_switching(writer, patience="0s"):
    expect(3, move_command(writer, *copy_only(patience)))


def start_microscope(*options, **more):
    command = [PROGRAM, "microscope", "link", "--interval", "10ms", "--frame-kib", "16", *options]
    microscope = start(command, stdout=subprocess.PIPE, stderr=subprocess.STDOUT, **more)
    assert microscope.stdout.readline().startswith("acquiring")
    return microscope


def stop_microscope(microscope, code=0):
    """Ends the acquisition. The microscope exits with 0 if it finds every frame through the link."""
    microscope.terminate()
    output = microscope.communicate(timeout=120)[0]
    assert microscope.returncode == code, output


class Launch:
    """A writer, and the shell that starts it. In `line`, WRITER runs `code`, which is from frame_writer."""

    def __init__(self, line, code, shell="bash"):
        write("writer.py", f"{IMPORTS}\n{code}".encode())
        self.shell = self.run(shell, line.replace("WRITER", f"{sys.executable} writer.py"))
        self.started = [self.shell]
        atexit.register(self.close)
        wait_until(lambda: os.path.islink("pid"))
        self.pid = int(os.readlink("pid"))
        self.parent = int(status_of(self.pid)[1])
        self.started.append(self.pid)

    def close(self):
        while self.started:
            with contextlib.suppress(ProcessLookupError):
                os.kill(self.started.pop(), signal.SIGKILL)


class Cron(Launch):
    """The line is a script that has no terminal."""

    def run(self, shell, line):
        write("run.sh", line.encode())
        streams = {"stdin": subprocess.PIPE, "stdout": subprocess.DEVNULL, "stderr": subprocess.DEVNULL}
        return start([shell, "run.sh"], start_new_session=True, **streams).pid


class Terminal(Launch):
    """The line is typed into an interactive shell."""

    def run(self, shell, line):
        pid, self.keyboard = pty.fork()
        if pid == 0:
            options = ["--norc"] if shell == "bash" else []
            os.execvpe(shell, [shell, *options, "-i"], {**os.environ, "HISTFILE": ""})
        self.screen = b""
        threading.Thread(target=self.read_screen, daemon=True).start()
        self.type(line + "\n")
        return pid

    def read_screen(self):
        with contextlib.suppress(OSError):
            while piece := os.read(self.keyboard, 4096):
                self.screen += piece

    def type(self, keys):
        os.write(self.keyboard, keys.encode())


def expect_more_frames():
    count = len(os.listdir("link"))
    wait_until(lambda: len(os.listdir("link")) > count + 5, 10)


def outcome_of(command, **options):
    """Returns a command's exit code, and both its streams, in order."""
    streams = {"stdout": subprocess.PIPE, "stderr": subprocess.STDOUT}
    result = subprocess.run(command, **streams, text=True, errors="replace", timeout=300, **options)
    return result.returncode, result.stdout.replace('"', "")  # A path is only quoted if it's long or odd.


def expect(code, command, text="", **options):
    """Runs a command, and checks its exit code and that it printed the text. Returns its output."""
    found, output = outcome_of(command, **options)
    assert found == code and text in output, (command, found, output)
    return output


def is_switched():
    return os.path.realpath("link") == os.path.realpath("new")


def status_of(pid):
    with open(f"/proc/{pid}/stat", errors="replace") as file:
        return file.read().rpartition(")")[2].split()


def is_stopped(pid):
    return status_of(pid)[0] == "T"


def wait_until(condition, seconds=60):
    deadline = time.monotonic() + seconds
    while not condition():
        assert time.monotonic() < deadline, "timed out"
        time.sleep(0.001)


def write(path, data=b""):
    with open(path, "wb") as file:
        file.write(data)


def change_times(top):
    """Maps each path to a time that differs after any change to it, even one that was undone."""
    paths = [top] + [os.path.join(folder, name) for folder, folders, files in os.walk(top) for name in folders + files]
    return {path: os.lstat(path).st_ctime_ns for path in paths}


Facts = collections.namedtuple("Facts", "extended mode user group modified links same_as contents")


def describe(top):
    """Maps each path to all that a faithful copy has to keep."""
    found, first_names = {}, {}

    def visit(relative):
        path = os.path.join(os.fsencode(top), relative)
        about = os.lstat(path)
        contents = None
        if stat.S_ISREG(about.st_mode):
            with open(path, "rb") as file:
                contents = hashlib.file_digest(file, "md5").hexdigest()
        elif stat.S_ISLNK(about.st_mode):
            contents = os.readlink(path)
        same_as = first_names.setdefault(about.st_ino, relative)
        links = None if stat.S_ISDIR(about.st_mode) else about.st_nlink
        names = sorted(os.listxattr(path, follow_symlinks=False))
        extended = [(name, os.getxattr(path, name)) for name in names if not name.startswith("security.")]
        found[relative] = Facts(
            extended, about.st_mode, about.st_uid, about.st_gid, about.st_mtime_ns, links, same_as, contents
        )
        if stat.S_ISDIR(about.st_mode):
            for name in sorted(os.listdir(path)):
                visit(os.path.join(relative, name))

    visit(b"")
    return found
