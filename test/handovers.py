#!/usr/bin/env python3
"""A program that makes way for another."""
import unittest

from harness import SERVER, Scene


class Handovers(Scene):
    def test_two_handovers_in_one_process_group(self):
        self.program("first", "#!/bin/sh\necho $$ > first.up; ./job gate1 0; ./second &")
        self.program("second", "#!/bin/sh\necho $$ > second.up; ./job gate2 0; ./job last 6 &")
        self.launch("setsid ./first &")
        self.expect_awaited("first")
        self.release("gate1")
        self.expect_awaited("second")
        self.release("gate2")
        self.expect_awaited("last")
        self.expect_still_waiting()
        self.release("last")
        self.expect_exit(6)

    def test_a_failure_is_reported_while_its_worker_runs_on(self):
        self.launch("(./job worker 0 & exec ./job master 3) &")
        self.expect_awaited("master")
        self.release("master")
        self.expect_exit(3)
        self.expect_log(f"left running: job[{self.pid('worker')}]")

    def test_a_request_to_stop_in_the_middle_reaches_the_successor(self):
        self.launch("(./job new 0 & exec ./job old 0) &")
        self.expect_awaited("old")
        self.release("old")
        self.expect_log(f"job[{self.pid('old')}] ended")
        self.wrapper.terminate()
        self.expect_exit(143)
        self.expect_log(f"job[{self.pid('new')}] ended: killed by SIGTERM")

    def hand_over_together(self, *options):
        self.program("server", SERVER)
        self.launch("(./job gate 0; ./server web 0 &) & echo $! > a;"
                    " (./job gate 0; ./job batch 5 &) & echo $! > b", *options)
        self.expect_log("tie")
        self.release("gate")
        self.expect_log(f"server[{self.pid('web')}]")
        self.release("web")
        self.expect_still_waiting()
        self.release("batch")
        self.expect_exit(5)

    def test_two_of_a_tie_hand_over_together(self):
        self.hand_over_together()

    def test_the_holders_of_two_pid_files_hand_over_together(self):
        self.hand_over_together("-p", "a", "-p", "b")

    def test_only_the_new_run_counts_when_a_supervisor_restarts_the_named_program(self):
        self.program("pause")
        self.launch("(./job first 5; ./pause before 0; ./job second 0 & ./pause after 0) &",
                    "--name", "job")
        self.expect_awaited("first")
        self.release("first")
        self.expect_log("may start the program again")
        self.release("before")
        self.expect_awaited("second")
        self.finish(["after", "second"], 0)


unittest.main(failfast=True)
