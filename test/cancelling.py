#!/usr/bin/env python3
"""A forwarded signal that kills the launcher."""
import signal
import unittest

from harness import SURVIVOR, Scene


class Cancelling(Scene):
    def setUp(self):
        super().setUp()
        self.program("job", SURVIVOR)

    def test_a_first_step_that_stops_cleanly_is_no_success(self):
        self.launch("./job a 0; ./job b 0")
        self.cancel(once_up=["a"])
        self.finish(["a"], 143, a="TERM")

    def test_another_signal_reaches_the_first_step_too(self):
        self.launch("./job a 7; ./job b 0")
        self.cancel(signal.SIGUSR1, once_up=["a"])
        self.finish(["a"], 7, a="USR1")

    def test_the_step_is_awaited_beside_a_daemon_in_a_pid_file(self):
        self.launch("setsid -f ./job daemon 0; sh -c './job a 7; true'; true", "-p", "daemon.up")
        self.cancel(signal.SIGUSR1, once_up=["daemon", "a"])
        self.finish(["daemon", "a"], 7, daemon="USR1", a="USR1")
        self.expect_log(f"job[{self.pid('a')}] takes the place of sh")

    def test_a_launcher_that_kills_itself_is_not_cancelled(self):
        self.launch("./job a 0 & kill $$")
        self.expect_awaited("a")
        self.finish(["a"], 0, a="")


unittest.main(failfast=True)
