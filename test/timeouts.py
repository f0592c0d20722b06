#!/usr/bin/env python3
"""The time limit on a launch."""
import time
import unittest

from harness import SURVIVOR, Scene


class Timeouts(Scene):
    def setUp(self):
        super().setUp()
        self.program("job", SURVIVOR)

    def test_a_job_that_then_ends_well_has_still_timed_out(self):
        self.launch("./job a 0 &", "--timeout", "2s", "--report", "report")
        self.expect_got("a", "TERM")
        self.expect_still_waiting()
        self.release("a")
        self.expect_exit(124)
        self.expect_got("a", "TERM")
        self.assertEqual(self.read("log").splitlines()[3:], [
            "waitreal: timed out, so sending SIGTERM",
            f"waitreal: job[{self.pid('a')}] ended: exit code 0",
            "waitreal: result: timed out",
        ])
        report = self.report()
        self.assertEqual(report["result"], {"status": "timed_out"})
        self.assertEqual(report["succession"][1]["processes"][0]["ending"],
                         {"status": "exited", "code": 0})

    def test_settling_may_pass_the_limit(self):
        self.launch("sleep 2.2 &", "--timeout", "3750ms", settle="2s")
        self.expect_exit(0)

    def test_a_successor_that_is_picked_after_the_limit_has_timed_out(self):
        self.launch("(sleep 2; ./job next 0 &) &", "--timeout", "2750ms", settle="1500ms")
        self.expect_got("next", "TERM")
        self.release("next")
        self.expect_exit(124)

    def test_the_grace_is_ten_seconds_and_leftovers_are_left_alone(self):
        began = time.monotonic()
        self.launch("./job a 0 & ./job side 0 &", "--timeout", "2s", "-p", "a.up")
        self.expect_exit(124, not_before=began + 12)
        self.expect_log(f"job[{self.pid('a')}] ended: killed by SIGKILL")
        self.expect_log(f"left running: job[{self.pid('side')}]")
        self.expect_got("side")


unittest.main(failfast=True)
