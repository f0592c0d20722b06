#!/usr/bin/env python3
"""A forwarded signal that kills the launcher."""
import signal
import unittest

from harness import SURVIVOR, Scene


class Cancelling(Scene):
    def cancel(self, script, tags, kind, *options):
        """Each of the jobs has to get the signal once, and be awaited."""
        self.program("job", SURVIVOR)
        self.launch(script, *options)
        for tag in tags:
            self.pid(tag)
        self.wrapper.send_signal(kind)
        for tag in tags:
            self.expect_got(tag, kind.name[3:])
        for tag in tags:
            self.expect_still_waiting()
            self.expect_got(tag, kind.name[3:])
            self.release(tag)

    def test_a_first_step_that_stops_cleanly_is_no_success(self):
        self.cancel("./job a 0; ./job b 0", ["a"], signal.SIGTERM)
        self.expect_exit(143)

    def test_another_signal_reaches_the_first_step_too(self):
        self.cancel("./job a 7; ./job b 0", ["a"], signal.SIGUSR1)
        self.expect_exit(7)

    def test_the_step_is_awaited_beside_a_daemon_in_a_pid_file(self):
        self.cancel("setsid -f ./job daemon 0; sh -c './job a 7; true'; true", ["daemon", "a"],
                    signal.SIGUSR1, "-p", "daemon.up")
        self.expect_exit(7)
        self.expect_log(f"job[{self.pid('a')}] takes the place of sh")

    def test_a_launcher_that_kills_itself_is_not_cancelled(self):
        self.launch("./job a 0 & kill $$")
        self.expect_awaited("a")
        self.release("a")
        self.expect_exit(0)


unittest.main(failfast=True)
