#!/usr/bin/env python3
"""Workers that lose by age alone, or that turn up later with the expected name.

start_scripts.py has those that were beneath another process when the program was picked.
"""
import unittest

from harness import SURVIVOR, Scene


class LateWorkers(Scene):
    def test_a_failure_counts_but_does_not_cut_the_wait_short(self):
        self.launch("./job first 0 & sleep 2.5; ./job late 3 &")
        self.expect_awaited("first")
        self.end_in_turn("late", "first")
        self.expect_exit(3)
        self.expect_log(f"job[{self.pid('late')}] ended: exit code 3")

    def test_the_oldest_failure_is_the_result(self):
        self.launch("./job first 0 & sleep 2.5; ./job late 4 & sleep 0.1; ./job later 5 &",
                    "--name", "job")
        self.expect_awaited("first")
        self.end_in_turn("later", "late", "first")
        self.expect_exit(4)

    def test_one_that_lost_to_a_pid_file_does_not_count(self):
        self.launch("./job first 0 & echo $! > x.pid; sleep 2.5; ./job late 3 &", "-p", "x.pid")
        self.expect_awaited("first")
        self.end_in_turn("late", "first")
        self.expect_exit(0)

    def test_a_beaten_rival_that_takes_the_name_counts(self):
        self.launch("./job first 0 & (sleep 3; exec ./job late 5) &", "--name", "job")
        self.expect_log(f"job[{self.pid('late')}] has the expected name")
        self.expect_awaited("first")
        self.end_in_turn("late", "first")
        self.expect_exit(5)

    def test_the_failure_of_its_successor_counts_too(self):
        self.launch("./job first 0 & sleep 2.5; (./job starter 0; ./job late 3 &) &",
                    "--report", "report")
        self.expect_awaited("first")
        self.end_in_turn("starter", "late", "first")
        self.expect_exit(3)
        self.expect_log(f"job[{self.pid('late')}] ended: exit code 3")
        self.assertIn(f'"pid":{self.pid("late")},', self.read("report"))

    def test_a_cancel_reaches_the_job_beneath_one(self):
        self.program("survivor", SURVIVOR)
        self.launch("./job first 0 & sleep 2.5; (./survivor late 7; true) &")
        self.expect_awaited("first")
        self.pid("late")
        self.wrapper.terminate()
        self.expect_still_waiting()
        self.release("late")
        self.expect_exit(143)
        self.expect_got("late", "TERM")

    def test_the_failure_of_a_later_orphan_with_the_name_counts(self):
        self.launch("(./job real 0 & until [ -e gate.go ]; do sleep 0.1; done; ./job late 5 &) &",
                    "--name", "job")
        self.addCleanup(self.release, "gate")
        self.expect_awaited("real", "has the expected name")
        self.release("gate")
        self.expect_log(f"job[{self.pid('late')}] has the expected name, so its ending counts too")
        self.release("late")
        self.expect_still_waiting()
        self.release("real")
        self.expect_exit(5)

    def test_a_cancelled_late_worker_gives_its_failure(self):
        self.program("job", SURVIVOR)
        self.launch("./job first 0 & sleep 2.5; ./job late 7 &")
        self.expect_awaited("first")
        self.pid("late")
        self.wrapper.terminate()
        for tag in ["first", "late"]:
            self.expect_still_waiting()
            self.expect_got(tag, "TERM")
            self.release(tag)
        self.expect_exit(7)


unittest.main(failfast=True)
