#!/usr/bin/env python3
"""Signals that go to an awaited process's group."""
import signal
import unittest

from harness import LISTEN, SURVIVOR, Scene, job_that

NEAR_AND_FAR = "(./job near 9 & setsid ./job far 9 & exec ./job main 3) &"


class Groups(Scene):
    def setUp(self):
        super().setUp()
        self.program("job", SURVIVOR)
        self.program("side", SURVIVOR)

    def test_a_script_that_times_out_cleans_up_once_its_step_has_stopped(self):
        self.write("run.sh", "trap 'sleep 1 && echo cleaned up > out; exit 0' TERM\n"
                   "./job step 0\necho next step > out\n")
        self.launch("setsid sh run.sh &", "--group", "--timeout", "2s")
        self.finish(["step"], 124, step="TERM")
        self.assertEqual(self.read("out"), "cleaned up\n")
        self.expect_log("timed out")

    def test_neither_a_worker_that_has_moved_nor_a_stranger_in_the_group_is_reached(self):
        self.launch(NEAR_AND_FAR, "--group", "-p", "main.up")
        self.expect_awaited("main")
        self.spawn("./job", "stranger", "0")
        self.cancel(signal.SIGUSR1, once_up=["near", "far", "stranger"])
        self.finish(["main"], 3, main="USR1", near="USR1", far="", stranger="")

    def test_nobody_else_is_reached_without_the_option(self):
        self.launch(NEAR_AND_FAR, "-p", "main.up")
        self.expect_awaited("main")
        self.cancel(signal.SIGUSR1, once_up=["near", "far"])
        self.finish(["main"], 3, main="USR1", near="", far="")

    def test_a_tie_and_its_helper_get_each_signal_once(self):
        self.launch("setsid sh -c './side side 9 & ./job a 0 & ./job b 0 &' &",
                    "--group", "--helper", "side")
        self.expect_log("tie")
        self.cancel(signal.SIGUSR1, once_up=["side", "a", "b"])
        for tag in ["side", "a", "b"]:
            self.expect_got(tag, "USR1")
        self.wrapper.send_signal(signal.SIGUSR1)
        self.finish(["a", "b"], 0, side="USR1 USR1", a="USR1 USR1", b="USR1 USR1")

    def test_a_job_does_not_get_it_again_on_taking_a_place(self):
        self.launch("setsid sh -c './job a 7; echo next step > out' &", "--group")
        self.expect_log("waiting for")
        self.cancel(once_up=["a"])
        self.expect_awaited("a")
        self.finish(["a"], 7, a="TERM")
        self.assertEqual(self.read("out"), "")

    def test_a_job_is_awaited_though_its_subshell_dies_before_the_go_between(self):
        self.write("run.sh", "trap 'sleep 2; trap - TERM; kill $$' TERM\n(./job a 7; true)\ntrue\n")
        self.launch("sh run.sh &", "--group", "--grace", "1m")
        self.expect_log("waiting for")
        self.cancel(once_up=["a"])
        self.expect_awaited("a")
        self.finish(["a"], 7, a="TERM")

    def test_a_leftover_keeps_its_grace_and_gets_no_second_sigterm(self):
        self.launch("setsid sh -c './job slow 9 & ./job deaf 9 & exec ./job main 0' &", "--group",
                    "--timeout", "2s", "--grace", "6s", "--stop-leftovers", "-p", "main.up")
        for tag in ["main", "slow", "deaf"]:
            self.expect_got(tag, "TERM")
        self.release("main")
        self.expect_log("stopping a leftover")
        self.finish(["slow"], 124, main="TERM", slow="TERM", deaf="TERM")
        self.expect_log(f"sent SIGKILL to job[{self.pid('deaf')}]")

    def test_the_group_follows_a_handover(self):
        self.launch("(./side old 0 & ./job first 0;"
                    " setsid sh -c './side new 0 & exec ./job next 5' &) &",
                    "--group", "--helper", "side")
        self.expect_log("waiting for")
        self.release("first")
        self.expect_awaited("next")
        self.cancel(signal.SIGUSR1, once_up=["old", "new"])
        self.finish(["next"], 5, old="", new="USR1", next="USR1")

    def test_the_jobs_of_a_killed_supervisor_are_awaited_but_do_not_count(self):
        self.program("server", job_that(LISTEN, SURVIVOR))
        self.launch("(./server main 3 & ./job near 8 & setsid ./job far 9; true) &", "--group")
        self.expect_awaited("main")
        self.cancel(once_up=["near", "far"])
        self.expect_got("main", "TERM")
        self.expect_got("far", "TERM")
        self.release("main")
        self.finish(["near", "far"], 3, main="TERM", near="TERM", far="TERM")


unittest.main(failfast=True)
