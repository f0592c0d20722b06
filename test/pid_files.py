#!/usr/bin/env python3
"""Files that name the real program, or claim to."""
import os
import signal
import unittest

from harness import UNKNOWN, Scene


class PidFiles(Scene):
    def test_a_stale_file_is_ignored_until_it_is_rewritten(self):
        self.write("pid", f"{os.getpid()}\n")
        self.launch("./job other 1 & ./job real 0 &", "--pid-file", "pid")
        self.expect_log("ignoring pid: it's from before this launch")
        self.expect_log("tie")
        self.write("pid", f"{self.pid('real')}\n")
        self.expect_awaited("real", "named in a pid file")
        self.release("real")
        self.expect_exit(0)

    def test_a_stranger_is_neither_awaited_nor_signaled(self):
        self.launch("./job real 0 & ./job gate 0; cp stranger.up pid", "-p", "pid")
        self.pid("gate")
        stranger = self.spawn("./job", "stranger", "0")
        self.pid("stranger")
        self.release("gate")
        self.expect_log(f"ignoring pid: no evidence that process {stranger.pid} belongs")
        self.expect_awaited("real", "no other candidate")
        self.wrapper.terminate()
        self.expect_exit(143)
        self.assertIsNone(stranger.poll())

    def test_signals_follow_a_handover_while_the_old_program_lives(self):
        self.launch("(./job new 0 & exec ./job old 0) & echo $! > pid", "-p", "pid")
        self.expect_awaited("old")
        self.write("pid.new", f"{self.pid('new')}\n")
        (self.folder / "pid.new").rename(self.folder / "pid")
        self.expect_awaited("new")
        self.wrapper.send_signal(signal.SIGUSR1)
        self.expect_awaited("old", "may start the program again")
        self.release("old")
        self.expect_exit(128 + signal.SIGUSR1)

    def test_the_holders_of_two_files_are_both_awaited(self):
        self.launch("mkdir run; ./job run/a 0 & ./job b 3 &", "-p", "run/a.up", "-p", "b.up")
        self.expect_log("tie")
        self.release("run/a")
        self.expect_still_waiting()
        self.release("b")
        self.expect_exit(3)

    def test_a_program_that_the_launcher_collected_has_an_unknown_ending(self):
        self.launch("sh -c 'exit 9' & echo $! > pid; wait; exit 0", "-p", "pid")
        self.expect_exit(UNKNOWN)

    def test_files_that_name_nobody(self):
        self.launch("mkfifo fifo; echo -1 > junk; sh -c 'sleep 0.5; exit 7' &",
                    "-p", "fifo", "-p", "junk", "-p", "absent")
        self.expect_exit(7)
        self.expect_log("ignoring fifo: it can't be read")
        self.expect_log("ignoring junk: it doesn't hold a process number")
        self.expect_log("absent was never written")

    def test_a_second_file_does_not_unseat_the_successor_of_the_first(self):
        self.launch("(./job a 7 &) & echo $! > first; ./job b 0 &", "-p", "first", "-p", "second")
        self.expect_log(f"job[{self.pid('a')}]")
        self.write("second", f"{self.pid('b')}\n")
        self.expect_still_waiting()
        self.release("b")
        self.expect_still_waiting()
        self.release("a")
        self.expect_exit(7)

    def test_a_service_that_crashes_before_writing_its_file(self):
        self.launch("./job a 0 & echo $! > a.pid; ./job b 4 &", "-p", "a.pid", "-p", "b.pid")
        self.expect_awaited("a")
        self.release("b")
        self.release("a")
        self.expect_exit(UNKNOWN)
        self.assertRegex(self.read("log"), r"result: exit status unknown \(.* b\.pid\)")

    def test_one_that_is_still_starting_is_not_awaited(self):
        self.launch("./job a 0 & echo $! > a.pid; ./job b 0 &", "-p", "a.pid", "-p", "b.pid")
        self.expect_awaited("a")
        self.release("a")
        self.expect_exit(UNKNOWN)
        self.expect_log(f"left running: job[{self.pid('b')}]")

    def test_a_beaten_rival_with_the_name_does_not_hide_an_unknown_ending(self):
        self.program("other")
        self.launch("(./job main 5; ./other gate 0) & ./job rival 0 &",
                    "-p", "main.up", "-n", "job")
        self.expect_awaited("main")
        self.release("main")
        self.expect_log("may start the program again")
        self.release("gate")
        self.expect_exit(UNKNOWN)

    def test_a_beaten_rival_with_the_name_does_not_displace_a_successor(self):
        self.program("other")
        self.launch("(./other gate 0; ./other next 5 &) & echo $! > pid; ./job rival 0 &",
                    "-p", "pid", "-n", "job")
        self.expect_log("named in a pid file")
        self.release("gate")
        self.expect_awaited("next")
        self.expect_still_waiting()
        self.release("next")
        self.expect_exit(5)

    def test_what_a_beaten_rival_leaves_has_lost_too(self):
        self.launch("./job main 0 & (./job seen 8 & ./job gate 0; ./job stray 9 &) &",
                    "-p", "main.up")
        self.expect_awaited("main", "named in a pid file")
        self.release("gate")
        self.pid("stray")
        self.expect_still_waiting()
        self.release("main")
        self.expect_exit(0)
        for tag in ["seen", "stray"]:
            self.expect_log(f"left running: job[{self.pid(tag)}]")

    def test_a_file_that_stays_stale_makes_a_success_unknown(self):
        self.write("a.pid", "1\n")
        self.launch("./job a 0 &", "-p", "a.pid")
        self.expect_log("ignoring a.pid: it's from before this launch")
        self.expect_awaited("a")
        self.finish(["a"], UNKNOWN)


unittest.main(failfast=True)
