#!/usr/bin/env python3
"""The report in JSON."""
import unittest
from unittest.mock import ANY

from harness import UNKNOWN, Scene


class Report(Scene):
    def process(self, tag, name, ending):
        return {"pid": self.pid(tag), "name": name, "evidence": "descent", "ending": ending}

    def test_it_is_kept_up_to_date(self):
        self.launch("echo $$ > sh.up; ./job a 7 & ./job b 0 &", "--report", "report", "-p", "a.up")
        self.until(lambda: "program" in self.read("report"))
        self.assertNotIn("result", self.report())
        self.release("a")
        self.expect_exit(7)
        failure = {"status": "exited", "code": 7}
        self.assertEqual(self.report(), {
            "succession": [
                {"role": "launcher", "after_ms": 0, "is_tie": False,
                 "processes": [self.process("sh", "sh", {"status": "exited", "code": 0})]},
                {"role": "program", "after_ms": ANY, "reason": "pid_file", "is_tie": False,
                 "processes": [self.process("a", "job", failure)]},
            ],
            "pid_files": [{"file": "a.up", "verdict": "accepted", "accepted_pid": self.pid("a")}],
            "left_running": [{"pid": self.pid("b"), "name": "job", "evidence": "descent"}],
            "result": failure,
        })

    def test_both_reports_show_who_replaced_a_go_between(self):
        self.launch("sh -c 'echo $$ > sh.up; ./job a 0; true' &", "--report", "report")
        shell, job = self.pid("sh"), self.pid("a")
        self.expect_awaited("sh")
        self.wrapper.terminate()
        self.expect_exit(143)
        self.assertEqual(self.read("log").splitlines()[3:], [
            f"waitreal: sh[{shell}] ended: killed by SIGTERM",
            f"waitreal: job[{job}] takes the place of sh[{shell}]",
            f"waitreal: waiting for job[{job}]: a forwarded signal killed its parent;"
            " descends from the launch",
            f"waitreal: job[{job}] ended: killed by SIGTERM",
            "waitreal: result: killed by SIGTERM",
        ])
        killed = {"status": "killed", "signal": 15}
        self.assertEqual(self.report()["succession"][2:], [
            {"role": "program", "after_ms": ANY, "reason": "go_between", "is_tie": False,
             "processes": [{**self.process("a", "job", killed), "replaces_pid": shell}]},
        ])

    def test_both_reports_show_a_late_worker_and_its_ending(self):
        self.launch("./job a 0 & sleep 2.5; ./job b 3 &", "--report", "report")
        self.expect_log(f"job[{self.pid('b')}] lost by age alone")
        self.release("b")
        self.expect_log(f"job[{self.pid('b')}] ended: exit code 3")
        self.release("a")
        self.expect_exit(3)
        self.assertEqual(self.report()["succession"][1:], [
            {"role": "program", "after_ms": ANY, "reason": "age", "is_tie": False,
             "processes": [self.process("a", "job", {"status": "exited", "code": 0})],
             "latecomers": [self.process("b", "job", {"status": "exited", "code": 3})]},
        ])

    def test_an_unknown_ending_has_no_code(self):
        self.launch("/bin/false & wait", "--report", "report")
        self.expect_exit(UNKNOWN)
        self.assertEqual(self.report()["result"], {"status": "unknown", "why": "no_program"})

    def test_the_reason_names_each_pid_file_that_named_nobody(self):
        self.write("stale", "1\n")
        files = ["absent", "empty", "stale", "stranger"]
        self.launch("touch empty; echo 1 > stranger; ./job a 0 & echo $! > good",
                    "--report", "report", *[f"--pid-file={name}" for name in ["good", *files]])
        self.expect_awaited("a")
        self.release("a")
        self.expect_exit(UNKNOWN)
        self.expect_log("a process of the launch; see absent, empty, stale, stranger)")
        self.assertEqual(self.report()["result"],
                         {"status": "unknown", "why": "no_holder", "pid_files": files})

    def test_nothing_runs_if_it_cannot_be_written(self):
        self.launch("echo yes > ran", "--report", "absent/report")
        self.expect_exit(125)
        self.assertEqual(self.read("ran"), "")


unittest.main(failfast=True)
