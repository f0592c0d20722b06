#!/usr/bin/env python3
"""A forwarded signal that kills a shell or a wrapper, and not the job beneath it."""
import os
import signal
import time
import unittest
from pathlib import Path

from harness import LISTEN, SURVIVOR, UNKNOWN, Scene

# It listens, so it's picked over a shell above it. Given a signal's name, it exits cleanly on that.
SERVER_ABOVE_JOB = f"""#!/usr/bin/perl
{LISTEN};
$SIG{{$_}} = sub {{ exit 0 }} for @ARGV;
exec qw(./job a 7) unless fork;
wait;
"""


class GoBetweens(Scene):
    def setUp(self):
        super().setUp()
        self.program("job", SURVIVOR)

    def expect_left_alone(self, code):
        self.expect_exit(code)
        self.expect_log(f"left running: job[{self.pid('a')}]")
        self.assertEqual(self.read("a.got"), "")

    def test_a_cancelled_job_gives_its_own_failure(self):
        self.launch("exec bash -c 'cd . && nohup ./job a 7 >/dev/null 2>&1 &'")
        self.cancel(once_up=["a"], once_told="waiting for")
        self.finish(["a"], 7, a="TERM")

    def test_a_job_that_ends_well_gives_the_death_of_the_go_between(self):
        self.launch("(./job a 0; true) &")
        self.cancel(once_up=["a"], once_told="waiting for")
        self.finish(["a"], 143, a="TERM")

    def test_the_signal_goes_down_through_several(self):
        self.launch("(sh -c './job a 5; true'; true) &")
        self.cancel(signal.SIGUSR1, once_up=["a"], once_told="waiting for")
        self.finish(["a"], 5, a="USR1")

    def test_later_signals_reach_the_job(self):
        self.launch("flock -o k ./job a 0 &")
        self.cancel(signal.SIGUSR1, once_up=["a"], once_told="waiting for")
        self.expect_got("a", "USR1")
        self.wrapper.send_signal(signal.SIGUSR2)
        self.finish(["a"], 128 + signal.SIGUSR1, a="USR1 USR2")

    def test_a_program_in_a_pid_file_is_no_go_between(self):
        self.launch("(./job a 7; true) & echo $! > x.pid", "-p", "x.pid")
        self.cancel(once_up=["a"], once_told="waiting for")
        self.expect_left_alone(143)

    def test_a_program_that_somebody_else_kills_is_no_go_between(self):
        self.launch("sh -c './job a 7 & ./job gate 0; kill $$' &")
        self.expect_log("waiting for")
        self.release("gate")
        self.expect_left_alone(143)

    def test_one_whose_death_only_its_parent_sees(self):
        self.program("server", SERVER_ABOVE_JOB)
        self.launch("(./server; true) &")
        self.cancel(once_up=["a"], once_told="waiting for")
        self.finish(["a"], 7, a="TERM")

    def test_a_program_beneath_a_shell_that_handles_the_signal_is_no_go_between(self):
        self.program("server", SERVER_ABOVE_JOB)
        self.launch("(./server TERM; true) &")
        self.cancel(once_up=["a"], once_told="waiting for")
        self.expect_left_alone(UNKNOWN)

    def test_a_signal_to_the_whole_group_in_the_middle_of_a_survey(self):
        # Looking for so many files draws out the start of each survey.
        absent = [f"--pid-file=absent{number}" for number in range(500)]
        self.launch("(./job a 7; true) &", *absent, start_new_session=True)
        self.pid("a")
        self.expect_log("waiting for")
        time.sleep(0.1)
        threads = list(Path(f"/proc/{self.wrapper.pid}/task").glob("*/stat"))
        deadline = time.monotonic() + 6
        while time.monotonic() < deadline and not any(") R" in t.read_text() for t in threads):
            pass
        os.killpg(self.wrapper.pid, signal.SIGTERM)
        self.expect_still_waiting()
        self.release("a")
        self.expect_exit(7)


unittest.main(failfast=True)
