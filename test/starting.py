#!/usr/bin/env python3
"""What the launcher is given, and what happens when it can't be run."""
import unittest

from harness import Scene


class Starting(Scene):
    def test_the_launcher_gets_the_arguments_streams_and_variables(self):
        run = self.shell("""echo in | V=v "$0" sh -c 'read line; echo $line $V $1' sh --help""")
        self.assertEqual((run.returncode, run.stdout), (0, "in v --help\n"))

    def test_an_argument_need_not_be_utf8(self):
        run = self.shell(r""" "$0" printf %s "$(printf '\377')" | od -An -tx1""")
        self.assertEqual(run.stdout.strip(), "ff")

    def test_a_command_that_starts_nothing_has_its_own_ending(self):
        self.assertEqual(self.shell(""" "$0" sh -c 'exit 3' """).returncode, 3)
        self.assertEqual(self.shell(""" "$0" sh -c 'kill -9 $$' """).returncode, 137)

    def test_a_launcher_that_cannot_run(self):
        self.write("plain", "")
        self.assertEqual(self.shell('"$0" ./absent').returncode, 127)
        self.assertEqual(self.shell('"$0" ./plain').returncode, 126)

    def test_a_wrong_command_line(self):
        self.assertEqual(self.shell('"$0"').returncode, 125)
        self.assertEqual(self.shell('"$0" --what true').returncode, 125)

    def test_nothing_is_launched_with_a_time_that_is_not_above_zero(self):
        for option in ["--timeout", "--grace"]:
            for time in ["0s", "-1s", "soon"]:
                run = self.shell(f'"$0" {option}={time} echo ran')
                self.assertEqual((run.returncode, run.stdout), (125, ""))

    def test_the_callers_descriptors_are_passed_on(self):
        for numbers in ["7", "3", "3 4 9", "4"]:
            opens = " ".join(f"{number}>out{number}" for number in numbers.split())
            run = self.shell(f""" "$0" sh -c 'for n in {numbers}; do echo $n >&$n; done' {opens}""")
            self.assertEqual(run.returncode, 0, run.stderr)
            for number in numbers.split():
                self.assertEqual(self.read("out" + number), number + "\n")
        self.assertEqual(self.shell(""" "$0" sh -c 'echo >&3' 3>/dev/null""").returncode, 0)

    def test_a_missing_launcher_is_said_not_to_be_found(self):
        run = self.shell('"$0" ./no-such-launcher')
        self.assertEqual((run.returncode, run.stdout), (127, ""))
        self.assertIn("not found", run.stderr)

    def test_a_command_that_reads_its_input_and_fails(self):
        run = self.shell("""echo hello | "$0" sh -c 'read word; echo got $word; exit 3'""")
        self.assertEqual((run.returncode, run.stdout), (3, "got hello\n"))


unittest.main(failfast=True)
