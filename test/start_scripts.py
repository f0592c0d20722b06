#!/usr/bin/env python3
"""Named workers that are still beneath their start scripts when the program is picked."""
import unittest

from harness import SERVER, SURVIVOR, Scene

# `./start TAG CODE` starts a job, and stays until TAG-start.go exists.
START = """#!/bin/sh
./job "$@" &
./check "$1-start" 0
"""


class StartScripts(Scene):
    def setUp(self):
        super().setUp()
        self.program("job", SURVIVOR)
        self.program("check")
        self.program("start", START)

    def launch_with_worker(self, script, *options):
        self.launch(script, "--name", "job", *options)
        self.expect_awaited("first")
        self.release("late-start")
        self.expect_counted("late")

    def expect_counted(self, tag):
        self.expect_log(f"job[{self.pid(tag)}] has the expected name, so its ending counts too")

    def expect_both_stopped(self, code):
        self.expect_got("late", "TERM")
        self.end_in_turn("first", "late")
        self.expect_exit(code)
        self.expect_got("first", "TERM")
        self.expect_got("late", "TERM")

    def test_its_failure_counts_and_is_reported(self):
        self.release("first-start")
        self.launch_with_worker("./start first 0 & ./start late 5 &", "--report", "report")
        self.end_in_turn("late", "first")
        self.expect_exit(5)
        self.assertIn(f'"latecomers":[{{"pid":{self.pid("late")},', self.read("report"))

    def test_scripts_that_run_one_after_another(self):
        for tag in "first-start", "third-start":
            self.release(tag)
        self.launch_with_worker("(./start first 0; ./start late 5; ./start third 0) &")
        self.expect_counted("third")
        self.release("late")
        self.end_in_turn("third", "first")
        self.expect_exit(5)

    def test_it_counts_beside_a_server(self):
        self.program("server", SERVER)
        self.launch_with_worker("./server first 0 & ./start late 5 &", "--name", "server")
        self.end_in_turn("late", "first")
        self.expect_exit(5)

    def test_its_success_does_not_hide_the_programs_failure(self):
        self.launch_with_worker("./job first 3 & ./start late 0 &")
        self.end_in_turn("late", "first")
        self.expect_exit(3)

    def test_a_cancel_reaches_it(self):
        self.launch_with_worker("./job first 0 & ./start late 7 &")
        self.wrapper.terminate()
        self.expect_both_stopped(7)

    def test_a_timeout_reaches_it(self):
        self.launch_with_worker("./job first 0 & ./start late 0 &", "--timeout", "5s")
        self.expect_both_stopped(124)

    def test_one_that_lost_to_a_pid_file_has_no_second_chance(self):
        self.launch("./job first 0 & ./start late 9 &", "-p", "first.up", "--name", "job")
        self.expect_awaited("first")
        self.end_in_turn("late-start", "first")
        self.expect_exit(0)
        self.expect_log(f"left running: job[{self.pid('late')}]")

    def test_it_does_not_push_out_the_successor_of_the_program_that_started_it(self):
        self.program("main", "#!/bin/sh\necho $$ > first.up\n"
                     "./start late 0; ./check gate 0; ./check next 5 &")
        self.launch_with_worker("./main &", "--name", "main")
        self.expect_still_waiting()
        self.release("gate")
        self.expect_log("tie")
        self.finish(["late", "next"], 5, late="")

    def test_one_that_was_left_before_the_choice_and_lost_to_a_socket_does_not_count(self):
        self.program("server", SERVER)
        self.release("early-start")
        self.launch("./server first 0 & ./start early 5", "--name", "job", "--name", "server")
        self.expect_awaited("first", "listens on a socket")
        self.finish(["early", "first"], 0, early="")


unittest.main(failfast=True)
