#!/usr/bin/env python3
"""Telling the real program from the others that a launcher starts."""
import unittest

from harness import LISTEN, SERVER, UNKNOWN, Scene, job_that


class Weighing(Scene):
    def expect_picked(self, why):
        self.expect_awaited("real", why)
        self.release("real")
        self.expect_exit(0)

    def test_a_script_is_found_by_its_name(self):
        self.program("app.pl")
        self.launch("perl -w app.pl real 0 & ./job other 1 &", "--name", "app.pl")
        self.expect_picked("has the expected name")
        self.expect_log(f"left running: job[{self.pid('other')}]")

    def test_helpers_are_not_awaited(self):
        self.program("ssh-agent")
        self.program("sidecar")
        self.launch("./ssh-agent a 1 & ./job real 0 & ./sidecar b 1 &", "--helper", "sidecar")
        self.expect_picked("the others are helpers")

    def test_the_much_older_goes_first(self):
        self.launch("./job real 0 & sleep 2.2; ./job late 0 &")
        self.expect_awaited("real", "older than the others")

    def test_a_launcher_with_another_name_is_not_the_program(self):
        self.launch("exit 0", "--name", "app")
        self.expect_exit(UNKNOWN)

    def test_a_launcher_that_turns_into_the_named_program(self):
        self.release("a")
        self.launch("/bin/true; exec ./job a 4", "--name", "job")
        self.expect_exit(4)

    def test_a_tcp_server(self):
        self.program("server", SERVER)
        self.launch("./job other 1 & ./server real 0 &")
        self.expect_picked("listens on a socket")

    def test_a_server_under_a_shell_has_an_unknown_ending(self):
        self.program("server", job_that(
            "use IO::Socket; my $s = IO::Socket::UNIX->new(Local => 'socket', Listen => 1)"))
        self.launch("(./server real 9; exit 0) &")
        self.expect_awaited("real", "listens on a socket")
        self.release("real")
        self.expect_exit(UNKNOWN)

    def test_the_holder_of_a_lock(self):
        self.program("locker", job_that("open(my $lock, '>', 'lock'); flock($lock, 2)"))
        self.launch("./job other 1 & ./locker real 0 &")
        self.expect_picked("holds a file lock")

    def test_a_server_that_crashes_at_once_counts_beside_one_that_listens(self):
        self.program("server", SERVER)
        self.launch("setsid -f sh -c 'exit 5'; ./server sound 0 &")
        self.expect_log("ended: exit code 5")
        self.expect_still_waiting()
        self.release("sound")
        self.expect_exit(5)

    def test_a_server_that_crashes_at_once_counts_though_its_own_worker_listens(self):
        self.program("master", job_that(LISTEN + "; exit 5 if fork"))
        self.launch("./master worker 0 &")
        self.expect_log("tie")
        self.release("worker")
        self.expect_exit(5)

    def test_a_spinner_that_the_launcher_stops_does_not_count(self):
        self.program("server", SERVER)
        self.launch("(sleep 60 & echo $! > spinner); ./server real 0 & kill $(cat spinner)")
        self.expect_picked("listens on a socket")

    def launch_with_tunnel(self, script):
        self.program("server", SERVER)
        self.program("tunnel", "#!/bin/sh\n./server link 0; true\n")
        self.launch(script, "--helper", "tunnel")

    def test_the_child_of_a_helper_is_not_the_program(self):
        self.launch_with_tunnel("./tunnel & ./job real 0 &")
        self.expect_picked("the others are helpers")

    def test_the_child_of_a_helper_is_not_the_program_even_if_no_job_was_started(self):
        self.launch_with_tunnel("./tunnel & exit 1")
        self.expect_exit(UNKNOWN)
        self.expect_log(f"left running: server[{self.pid('link')}]")

    def test_a_script_that_works_in_the_foreground_is_found_by_its_name(self):
        self.write("nightly.sh", "sleep 1\necho done\nexit 4\n")
        run = self.shell('"$0" -n nightly.sh sh nightly.sh')
        self.assertEqual((run.returncode, run.stdout), (4, "done\n"))

    def test_the_failure_of_a_helper_in_a_pipeline_does_not_count(self):
        self.launch("./job real 0 | cat - no-such-file &")
        self.expect_picked("the others are helpers")


unittest.main(failfast=True)
