#!/usr/bin/env python3
"""SIGKILL for a process that outlasts its grace."""
import signal
import unittest

from harness import SURVIVOR, Scene


class Graces(Scene):
    def setUp(self):
        super().setUp()
        self.program("job", SURVIVOR)

    def test_only_sigterm_starts_the_clock(self):
        self.launch("./job a 0 &", "--grace", "1s")
        self.expect_awaited("a")
        self.wrapper.send_signal(signal.SIGUSR1)
        self.expect_still_waiting()
        sent_at = self.cancel()
        self.expect_exit(137, not_before=sent_at + 1)
        self.expect_got("a", "USR1", "TERM")
        self.expect_log(f"sent SIGKILL to job[{self.pid('a')}]")

    def test_a_launcher_and_a_go_between_pass_on_sigterm_with_a_new_grace(self):
        self.launch("trap : TERM; (trap : TERM; ./job a 0; true); true", "--grace", "700ms")
        sent_at = self.cancel(once_up=["a"])
        self.expect_exit(137, not_before=sent_at + 2.1)
        self.expect_got("a", "TERM")
        self.assertEqual(self.read("log").count("sent SIGKILL"), 3)

    def test_the_clock_runs_on_for_one_that_a_pid_file_unseats(self):
        self.launch("./job a 0 & echo $! > x.pid; ./job b 4 &", "--grace", "3s", "-p", "x.pid")
        self.expect_awaited("a")
        self.wrapper.terminate()
        self.expect_got("a", "TERM")
        self.write("x.pid", f"{self.pid('b')}\n")
        self.expect_awaited("b")
        self.expect_exit(137)
        self.assertEqual(self.read("log").count("sent SIGKILL"), 2)


unittest.main(failfast=True)
