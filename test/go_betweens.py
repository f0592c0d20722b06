#!/usr/bin/env python3
"""A forwarded signal that kills a shell or a wrapper, and not the job beneath it."""
import os
import signal
import time
import unittest
from pathlib import Path

from harness import SURVIVOR, UNKNOWN, Scene

# It listens, so it's picked over a shell above it. Given a signal's name, it exits cleanly on that.
SERVER = """#!/usr/bin/perl
use IO::Socket;
my $socket = IO::Socket::INET->new(LocalAddr => '127.0.0.1', Listen => 1);
$SIG{$_} = sub { exit 0 } for @ARGV;
exec qw(./job a 7) unless fork;
wait;
"""


class GoBetweens(Scene):
    def cancel(self, script, kind, *options):
        self.program("job", SURVIVOR)
        self.launch(script, *options)
        self.pid("a")
        self.expect_log("waiting for")
        self.wrapper.send_signal(kind)

    def finish(self, code, *signals):
        self.expect_got("a", *signals)
        self.expect_still_waiting()
        self.release("a")
        self.expect_exit(code)
        self.assertEqual(self.read("a.got").split(), list(signals))

    def expect_left_alone(self, code):
        self.expect_exit(code)
        self.expect_log(f"left running: job[{self.pid('a')}]")
        self.assertEqual(self.read("a.got"), "")

    def test_a_cancelled_job_gives_its_own_failure(self):
        self.cancel("exec bash -c 'cd . && nohup ./job a 7 >/dev/null 2>&1 &'", signal.SIGTERM)
        self.finish(7, "TERM")

    def test_a_job_that_ends_well_gives_the_death_of_the_go_between(self):
        self.cancel("(./job a 0; true) &", signal.SIGTERM)
        self.finish(143, "TERM")

    def test_the_signal_goes_down_through_several(self):
        self.cancel("(sh -c './job a 5; true'; true) &", signal.SIGUSR1)
        self.finish(5, "USR1")

    def test_later_signals_reach_the_job(self):
        self.cancel("flock -o k ./job a 0 &", signal.SIGUSR1)
        self.expect_got("a", "USR1")
        self.wrapper.send_signal(signal.SIGUSR2)
        self.finish(128 + signal.SIGUSR1, "USR1", "USR2")

    def test_a_program_in_a_pid_file_is_no_go_between(self):
        self.cancel("(./job a 7; true) & echo $! > x.pid", signal.SIGTERM, "-p", "x.pid")
        self.expect_left_alone(143)

    def test_nor_is_one_that_somebody_else_kills(self):
        self.program("job", SURVIVOR)
        self.launch("sh -c './job a 7 & ./job gate 0; kill $$' &")
        self.expect_log("waiting for")
        self.release("gate")
        self.expect_left_alone(143)

    def test_one_whose_death_only_its_parent_sees(self):
        self.program("server", SERVER)
        self.cancel("(./server; true) &", signal.SIGTERM)
        self.finish(7, "TERM")

    def test_but_not_if_it_handles_the_signal(self):
        self.program("server", SERVER)
        self.cancel("(./server TERM; true) &", signal.SIGTERM)
        self.expect_left_alone(UNKNOWN)

    def test_a_signal_to_the_whole_group_in_the_middle_of_a_survey(self):
        self.program("job", SURVIVOR)
        # Looking for so many files draws out the start of each survey.
        absent = [f"--pid-file=absent{number}" for number in range(500)]
        self.launch("(./job a 7; true) &", *absent, start_new_session=True)
        self.pid("a")
        self.expect_log("waiting for")
        time.sleep(0.1)
        threads = list(Path(f"/proc/{self.wrapper.pid}/task").glob("*/stat"))
        deadline = time.monotonic() + 6
        while time.monotonic() < deadline and not any(") R" in t.read_text() for t in threads):
            pass
        os.killpg(self.wrapper.pid, signal.SIGTERM)
        self.expect_still_waiting()
        self.release("a")
        self.expect_exit(7)


unittest.main(failfast=True)
