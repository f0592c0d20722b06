#!/usr/bin/env python3
"""Stopping what's left once the work is over."""
import os
import signal
import sys
import time
import unittest

from harness import SURVIVOR, Scene


class Leftovers(Scene):
    def sweep(self, script, *options):
        self.program("survivor", SURVIVOR)
        self.launch(script, "--stop-leftovers", "--report", "report", *options)

    def endings(self):
        return {each["pid"]: each.get("ending") for each in self.report()["stopped"]}

    def test_a_sidecar_is_awaited_past_the_limit_and_changes_nothing(self):
        self.sweep("./survivor side 9 & sleep 1.2 & echo $! > x.pid",
                   "--timeout", "3s", "-p", "x.pid")
        side = self.pid("side")
        self.expect_got("side", "TERM")
        self.write("x.pid", f"{side}\n")
        self.wrapper.send_signal(signal.SIGUSR1)
        self.expect_still_waiting()
        self.assertNotIn("result", self.report())
        self.release("side")
        self.expect_exit(0)
        self.expect_got("side", "TERM", "USR1")
        self.assertEqual(self.read("log").splitlines()[-3:], [
            f"waitreal: stopping a leftover: survivor[{side}]",
            f"waitreal: survivor[{side}] ended: exit code 9",
            "waitreal: result: exit code 0",
        ])
        self.assertEqual(self.endings(), {side: {"status": "exited", "code": 9}})
        self.assertEqual(self.report()["left_running"], [])

    def test_debris_is_killed_and_so_is_one_that_appears_meanwhile(self):
        self.sweep("(sh -c 'trap \"./job new 0\" TERM; setsid ./survivor child 0 & wait' &"
                   " sleep 1.5; exit 3) &", "--grace", "2s")
        self.expect_exit(3)
        self.expect_got("child", "TERM")
        self.expect_log(f"sent SIGKILL to survivor[{self.pid('child')}]")
        self.assertEqual(self.endings()[self.pid("child")], {"status": "killed", "signal": 9})
        self.assertEqual([os.path.exists(f"/proc/{pid}") for pid in self.endings()], [False] * 3)

    def test_the_grace_is_ten_seconds(self):
        self.sweep("./survivor side 0 & ./job a 0 &", "--name", "job")
        self.expect_awaited("a")
        began = time.monotonic()
        self.release("a")
        self.expect_exit(0, not_before=began + 10)
        self.assertEqual(self.endings(), {self.pid("side"): {"status": "killed", "signal": 9}})

    def test_one_that_a_server_started_is_stopped_and_a_stranger_is_not(self):
        self.sweep('printf %s "$WAITREAL_LAUNCH" > marker; ./job a 4 &')
        self.expect_awaited("a")
        stranger = self.spawn("./job", "stranger", "0")
        ours = self.spawn("./job", "ours", "0", env={"WAITREAL_LAUNCH": self.read("marker")})
        self.release("a")
        self.expect_exit(4)
        self.assertEqual((ours.poll(), stranger.poll()), (-signal.SIGTERM, None))

    def test_one_whose_first_thread_has_exited_is_stopped(self):
        self.write("threads.py", "import ctypes, threading, time\n"
                   "threading.Thread(target=time.sleep, args=[40]).start()\n"
                   "ctypes.CDLL(None).pthread_exit(0)")
        self.sweep(f"{sys.executable} threads.py & sleep 1 & echo $! > x.pid", "-p", "x.pid")
        self.expect_exit(0)
        self.assertEqual(list(self.endings().values()), [{"status": "killed", "signal": 15}])


unittest.main(failfast=True)
