#!/usr/bin/env python3
"""Signals that are sent to the wrapper."""
import fcntl
import os
import signal
import unittest

from harness import PROGRAM, Scene, survivor_of


class Signals(Scene):
    def test_signals_reach_all_of_a_tie_and_nobody_else(self):
        self.program("job", survivor_of("USR1 USR2"))
        outsider = self.spawn("./job", "outsider", "0")
        self.launch("./job a 0 & (./job worker 0 & exec ./job b 0) &")
        self.expect_log("tie")
        self.wrapper.send_signal(signal.SIGUSR1)
        self.wrapper.send_signal(signal.SIGUSR2)
        self.until(lambda: all(sorted(self.read(f"{tag}.got").split()) == ["USR1", "USR2"]
                               for tag in "ab"))
        self.wrapper.terminate()
        self.expect_exit(143)
        self.expect_log("result: killed by SIGTERM")
        self.assertEqual(self.read("worker.got") + self.read("outsider.got"), "")
        self.assertIsNone(outsider.poll())

    def test_a_signal_is_held_until_the_program_is_picked(self):
        self.program("job", survivor_of("USR1 USR2"))
        self.launch("./job a 0 &")
        self.expect_log("ended")
        self.wrapper.send_signal(signal.SIGUSR1)
        self.until(lambda: self.read("a.got") == "USR1\n")

    def test_stopping_the_launcher_stops_what_it_started(self):
        self.launch("./job a 0 & exec ./job launcher 0")
        self.pid("launcher")
        job = self.pid("a")
        self.wrapper.terminate()
        self.expect_exit(143)
        self.expect_log(f"job[{job}] ended: killed by SIGTERM")

    def test_the_work_survives_the_wrapper(self):
        self.launch("(./job a 0; echo yes > finished) &")
        self.expect_log("waiting for")
        self.wrapper.kill()
        self.wrapper.wait()
        self.release("a")
        self.until(lambda: self.read("finished"))

    def test_a_reader_that_stalls_holds_up_no_signal_and_loses_no_line(self):
        reader, writer = os.pipe()
        os.write(writer, b"\n" * fcntl.fcntl(writer, fcntl.F_GETPIPE_SZ))
        self.wrapper = self.spawn(PROGRAM, "--report", "report", "sh", "-c", "./job a 0 &",
                                  stderr=writer)
        os.close(writer)
        job = self.pid("a")
        self.wrapper.terminate()
        self.until(lambda: '"result"' in self.read("report"))
        with open(reader) as stream:
            lines = stream.read().strip().splitlines()
        self.assertRegex(lines[0], "^waitreal: launched")
        self.assertEqual(lines[-2:], [f"waitreal: job[{job}] ended: killed by SIGTERM",
                                      "waitreal: result: killed by SIGTERM"])
        self.expect_exit(143)

    def test_a_successor_in_a_tie_gets_a_signal_from_its_handover(self):
        self.program("job", survivor_of("USR1 USR2"))
        self.launch("./job a 0 & (./job new 0 & exec ./job old 0) &")
        self.expect_log("tie")
        self.release("old")
        self.expect_log(f"job[{self.pid('old')}] ended")
        self.wrapper.send_signal(signal.SIGUSR1)
        self.expect_got("new", "USR1")
        self.expect_got("a", "USR1")

    def test_a_hangup_is_not_forwarded_under_nohup(self):
        self.program("job", survivor_of("HUP USR1 USR2"))
        self.wrapper = self.spawn("nohup", PROGRAM, "--quiet", "./job", "a", "0")
        self.pid("a")
        self.wrapper.send_signal(signal.SIGHUP)
        self.wrapper.send_signal(signal.SIGUSR1)
        self.expect_still_waiting()
        self.expect_got("a", "USR1")


unittest.main(failfast=True)
