#!/usr/bin/env python3
"""Finding the real program with no hints, and what's said of its ending."""
import unittest

from harness import UNKNOWN, Scene


class Following(Scene):
    def test_the_whole_story_of_a_background_job(self):
        self.launch("echo $$ > launcher.up; ./job a 7 &")
        launcher, job = self.pid("launcher"), self.pid("a")
        self.expect_awaited("a")
        self.expect_still_waiting()
        self.release("a")
        self.expect_exit(7)
        self.assertEqual(self.read("log").splitlines(), [
            f"waitreal: launched sh[{launcher}]",
            f"waitreal: sh[{launcher}] ended: exit code 0",
            f"waitreal: waiting for job[{job}]: no other candidate; descends from the launch",
            f"waitreal: job[{job}] ended: exit code 7",
            "waitreal: result: exit code 7",
        ])

    def test_a_daemon_with_its_own_session_and_no_variables(self):
        self.launch("setsid sh -c 'env -i ./job a 5 &' & exit 1")
        self.expect_awaited("a")
        self.release("a")
        self.expect_exit(5)

    def test_a_program_that_fails_at_once(self):
        self.launch("exec setsid --fork sh -c 'exit 9'", "--quiet")
        self.expect_exit(9)
        self.assertEqual(self.read("log"), "")

    def test_a_tie_is_reported_and_all_are_awaited(self):
        self.launch("./job a 4 & ./job b 0 &")
        self.expect_log(f"tie, so waiting for all of job[{self.pid('a')}], job[{self.pid('b')}]")
        self.release("a")
        self.expect_still_waiting()
        self.release("b")
        self.expect_exit(4)

    def test_a_status_that_the_launcher_swallowed_is_unknown(self):
        self.launch("sh -c 'exit 9' & wait; exit 0")
        self.expect_exit(UNKNOWN)
        self.expect_log("result: exit status unknown (no real program was found")

    def test_a_name_cannot_forge_a_line(self):
        self.program("x\nresult: ok")
        self.launch("./x* a 0 &")
        self.expect_log(f"waiting for x\ufffdresult: ok[{self.pid('a')}]")


unittest.main(failfast=True)
