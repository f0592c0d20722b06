#!/usr/bin/env python3
"""Launches with many processes, which come and go while /proc is being read."""
import unittest

from harness import Scene


class Crowds(Scene):
    def test_a_tie_of_five_hundred_is_stopped_by_one_signal(self):
        # A slow machine could take so long to start them that age would settle the tie.
        self.launch("for i in $(seq 500); do sleep 60 & echo $! > $i; done",
                    *[f"--pid-file={number}" for number in range(1, 501)])
        self.expect_log("tie")
        self.wrapper.terminate()
        self.expect_exit(143)
        self.assertEqual(self.read("log").count("ended: killed by SIGTERM"), 500)

    def test_five_hundred_go_betweens_pass_on_one_signal(self):
        self.launch("(for i in $(seq 500); do (sleep 60 & echo >> started; wait) & done; wait) &")
        self.until(lambda: len(self.read("started")) == 500)
        self.expect_log("waiting for")
        self.wrapper.terminate()
        self.expect_exit(143)
        self.assertEqual(self.read("log").count("ended: killed by SIGTERM"), 1001)

    def test_five_hundred_steps_of_a_script_that_traps_are_stopped_through_its_group(self):
        self.launch("(trap 'wait; exit 5' TERM;"
                    " for i in $(seq 500); do (echo >> started; exec sleep 60) & done; wait) &",
                    "--group")
        self.until(lambda: len(self.read("started")) == 500)
        self.expect_log("waiting for")
        self.wrapper.terminate()
        self.expect_exit(5)

    def test_five_hundred_deaf_leftovers_are_killed(self):
        self.launch("trap '' TERM; for i in $(seq 500); do sleep 60 & done; true & echo $! > x.pid",
                    "-p", "x.pid", "--stop-leftovers", "--grace", "1s")
        self.expect_exit(0)
        self.assertEqual(self.read("log").count("ended: killed by SIGKILL"), 500)

    def test_a_thousand_handovers_in_a_row(self):
        self.launch("exec perl -e 'for (1..1000) { fork and exit 0 } exit 6'", "--settle", "50ms")
        self.expect_exit(6)

    def test_a_program_that_sheds_orphans(self):
        self.launch("(for i in $(seq 1000); do (/bin/true &); done; exit 4) &")
        self.expect_exit(4)


unittest.main(failfast=True)
