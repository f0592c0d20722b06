"""Runs the built program on real processes. Each test gets an empty folder."""
import json
import os
import re
import signal
import subprocess
import tempfile
import time
import unittest
from pathlib import Path

PROGRAM = os.path.abspath(os.environ["PROGRAM"])
UNKNOWN = 123
PATIENCE = 30  # seconds

# `./NAME TAG CODE` stands for a real program. It writes its number to TAG.up, and exits with CODE
# once TAG.go exists. It also gives up when its test is over, or after a minute.
JOB = """#!/usr/bin/perl
my ($tag, $code) = @ARGV;
sub append { open(my $file, ">>", $_[0]) or die; print $file "$_[1]\\n" }
append("$tag.up", $$);
for (1..3000) { last if -e "$tag.go" or not -e "running"; select(undef, undef, undef, 0.02) }
exit $code;
"""


def job_that(setup, job=JOB):
    return job.replace("sub append", setup + ";\nsub append")


def survivor_of(signals):
    """Like a job, but it survives these signals, and notes each in TAG.got."""
    return job_that(f'$SIG{{$_}} = sub {{ append("$tag.got", $_[0]) }} for qw({signals})')


SURVIVOR = survivor_of("TERM USR1 USR2")
LISTEN = "use IO::Socket; my $s = IO::Socket::INET->new(LocalAddr => '127.0.0.1', Listen => 1)"
SERVER = job_that(LISTEN)


class Scene(unittest.TestCase):
    def setUp(self):
        self.folder = Path(tempfile.mkdtemp(dir=".")).resolve()
        self.write("running", "")
        self.addCleanup((self.folder / "running").unlink)
        self.program("job")

    def write(self, name, text):
        (self.folder / name).write_text(text)

    def read(self, name):
        path = self.folder / name
        return path.read_text() if path.exists() else ""

    def program(self, name, text=JOB):
        self.write(name, text)
        (self.folder / name).chmod(0o755)

    def spawn(self, *command, **options):
        child = subprocess.Popen(command, cwd=self.folder, **options)
        self.addCleanup(child.wait)
        self.addCleanup(child.kill)
        return child

    def shell(self, line):
        """Runs a line that calls the wrapper as "$0", and returns when it has ended."""
        return subprocess.run(["sh", "-c", line, PROGRAM], cwd=self.folder, timeout=PATIENCE,
                              capture_output=True, text=True)

    def until(self, condition):
        deadline = time.monotonic() + PATIENCE
        while not condition():
            self.assertLess(time.monotonic(), deadline, "gave up waiting:\n" + self.read("log"))
            time.sleep(0.02)

    def launch(self, script, *options, settle="1s", **how):
        """Starts the wrapper on a shell script, with its standard error in the file `log`."""
        with open(self.folder / "log", "w") as log:
            self.wrapper = self.spawn(PROGRAM, "--settle", settle, *options, "sh", "-c", script,
                                      stderr=log, **how)

    def pid(self, tag):
        self.until(lambda: self.read(tag + ".up").endswith("\n"))
        return int(self.read(tag + ".up"))

    def release(self, tag):
        self.write(tag + ".go", "")

    def cancel(self, kind=signal.SIGTERM, once_up=(), once_told=""):
        """Signals the wrapper once those jobs have started and it has said that. Returns when."""
        for tag in once_up:
            self.pid(tag)
        self.expect_log(once_told)
        sent_at = time.monotonic()
        self.wrapper.send_signal(kind)
        return sent_at

    def end_in_turn(self, first, *others):
        """Releases the jobs one by one. The wrapper has to wait for the last."""
        self.release(first)
        for tag in others:
            self.expect_still_waiting()
            self.release(tag)

    def finish(self, awaited, code, **got):
        """The wrapper has to wait for each of `awaited` in turn, and exit with `code`. Each job in
        `got` has to get just the signals given for it, however long the wait goes on."""
        def check():
            for tag, signals in got.items():
                self.expect_got(tag, *signals.split())

        check()
        self.expect_still_waiting()
        self.end_in_turn(*awaited)
        self.expect_exit(code)
        check()

    def report(self):
        return json.loads(self.read("report"))

    def expect_log(self, text):
        self.until(lambda: text in self.read("log"))

    def expect_awaited(self, tag, why=""):
        pattern = rf"waiting for [^ ]*\[{self.pid(tag)}\]: {why}"
        self.until(lambda: re.search(pattern, self.read("log")))

    def expect_got(self, tag, *signals):
        self.until(lambda: self.read(tag + ".got").split() == list(signals))

    def expect_still_waiting(self):
        time.sleep(1.5)
        self.assertIsNone(self.wrapper.poll(), self.read("log"))

    def expect_exit(self, code, not_before=0):
        self.until(lambda: self.wrapper.poll() is not None)
        self.assertEqual(self.wrapper.returncode, code, self.read("log"))
        self.assertGreaterEqual(time.monotonic(), not_before)
