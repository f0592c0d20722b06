#!/usr/bin/env python3
"""Processes whose ancestry doesn't say whether they belong to the launch."""
import os
import socket
import sys
import unittest

from harness import PROGRAM, UNKNOWN, Scene


class Evidence(Scene):
    # The test plays a server that starts the program when the launcher asks, and is its parent.
    def follow_through_server(self, what_is_passed, evidence):
        self.launch('printf %s "$WAITREAL_LAUNCH" > marker; exec ./job launcher 0')
        options = what_is_passed(self.pid("launcher"))
        self.spawn("./job", "stranger", "0", env={"WAITREAL_LAUNCH": "another"})
        self.spawn("./job", "real", "0", **options)
        self.release("launcher")
        self.expect_awaited("real", "no other candidate; " + evidence)
        self.expect_still_waiting()
        self.release("real")
        self.expect_exit(UNKNOWN)

    def test_the_marker(self):
        self.follow_through_server(lambda _: {"env": {"WAITREAL_LAUNCH": self.read("marker")}},
                                   "carries the launch's marker")

    def test_the_pipe(self):
        self.follow_through_server(
            lambda launcher: {"pass_fds": [os.open(f"/proc/{launcher}/fd/63", os.O_WRONLY)]},
            "holds the launch's pipe")

    def test_the_pipe_when_it_is_handed_to_a_worker_that_has_already_started(self):
        self.launch("exec ./job launcher 0")
        launcher = self.pid("launcher")
        ours, theirs = socket.socketpair()
        worker = self.spawn(sys.executable, "-c", """import socket
server = socket.socket(fileno=0)
socket.recv_fds(server, 1, 1)
server.send(b"k")
server.recv(1)""", stdin=theirs)
        self.expect_still_waiting()
        socket.send_fds(ours, [b"p"], [os.open(f"/proc/{launcher}/fd/63", os.O_WRONLY)])
        ours.recv(1)
        self.release("launcher")
        self.expect_log(f"[{worker.pid}]: no other candidate; holds the launch's pipe")
        ours.close()
        self.expect_exit(UNKNOWN)

    def test_an_inner_wrapper_keeps_the_outer_marker(self):
        run = self.shell('WAITREAL_LAUNCH=outer "$0" printenv WAITREAL_LAUNCH')
        self.assertRegex(run.stdout, r"^outer:[0-9a-f]{32}\n$")

    def test_an_earlier_child_and_its_orphan_are_strangers(self):
        self.program("start", "#!/bin/sh\n./job real 5 &\ntouch gate.go")
        line = """(./job gate 0; (./job orphan 0 &); ./job earlier 0) &
                  exec "$0" --settle 1s ./start 2> log"""
        self.wrapper = self.spawn("sh", "-c", line, PROGRAM)
        self.pid("orphan")
        self.expect_awaited("real", "no other candidate")
        self.release("real")
        self.expect_exit(5)

    def test_a_zombie_outside_the_launch_is_harmless(self):
        self.launch("./job real 5 &")
        self.pid("real")
        self.spawn("true")  # It isn't collected until the test ends.
        self.expect_awaited("real")
        self.release("real")
        self.expect_exit(5)


unittest.main(failfast=True)
