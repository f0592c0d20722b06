# waitreal

Many launch scripts start a program in the background and return at once, so a scheduler thinks that the work is done. waitreal runs such a launcher, works out which of its descendants is the real program, and waits for that. It forwards your signals, follows the program if it hands over to another, and exits as the program did.

It's for Linux. From the project's folder, build it and try it:

    stet build
    tmp/main sh -c 'perl -e "sleep 2; exit 7" &'

That takes a little over two seconds, exits with 7, and tells you what happened on standard error:

    waitreal: launched sh[4210]
    waitreal: sh[4210] ended: exit code 0
    waitreal: waiting for perl[4211]: no other candidate; descends from the launch
    waitreal: perl[4211] ended: exit code 7
    waitreal: result: exit code 7

**Give it a pid file or `--name` if you can.** Either one is called a *hint*. A program that's picked without one is a *guess*, and a hint avoids most guesses.

## Under a scheduler
This gives a job an hour, and leaves nothing running. Here `sleep 2` stands for the job, and `sleep 600` for something that its launcher starts on the side. Put your own launcher in place of `sh -c '…'`.

    tmp/main --pid-file tmp/job.pid --timeout 1h --grace 30s --stop-leftovers --report tmp/job.json \
      sh -c 'sleep 600 & sleep 2 & echo $! > tmp/job.pid'

It waits for the job, stops the other sleep, and exits with 0. The report in tmp/job.json then ends with `"result":{"status":"exited","code":0}`.

| Exit code | Meaning |
|-|-|
| the program's, or 128 + its signal | waitreal saw how the program ended. |
| 123 | The program's exit status is unknown. |
| 124 | The launch timed out. |
| 125 | waitreal itself failed, or its command line is wrong. |
| 126, 127 | The launcher can't be run, or wasn't found. |

A program can exit with those codes too, and the report tells them apart.

## Options
Options go before the launcher. The first three can be repeated.

| Option | Meaning |
|-|-|
| `-p`, `--pid-file FILE` | The launch writes the real program's process number here. If the file never names a process of the launch, a success becomes unknown. |
| `-n`, `--name NAME` | The real program, or its script, has this name. |
| `--helper NAME` | This program, and whatever is seen beneath it, only runs beside the real one. Some helpers, such as tee and ssh-agent, are known already (src/names.stet). |
| `--settle TIME` | After an awaited process ends, another has this long to appear and carry on its work. The default *settling time* is `500ms`. |
| `--timeout TIME` | If the work is still running this long after the launcher's start, act as if you had sent one SIGTERM, and exit with 124 however the work then ends. |
| `--grace TIME` | Send SIGKILL to a process that's still running this long after waitreal first sent it SIGTERM. The default is `10s` with `--timeout` or `--stop-leftovers`, and otherwise nothing is killed. |
| `--group` | Send each signal to the launch's other processes in the awaited one's process group too. |
| `--stop-leftovers` | Once the work is over, send SIGTERM to every process of the launch that's still running, and wait for it. Otherwise these *leftovers* are reported and left alone. They never change the result. |
| `--report FILE` | Keep a report in JSON here. It's replaced as things happen, and has a `result` once the wait is over. |
| `-q`, `--quiet` | Don't tell what happens on standard error. |

Graces can add up, since each process has its own. If a launcher, the subshell beneath it, its job and a leftover all ignore SIGTERM, the example above takes an hour and four graces, plus settling times. Allow for that in the scheduler's own limit.

A shell only runs its trap once the current step has ended. So a script that cleans up on SIGTERM needs `--group`, which stops the step too. This one cleans up after two seconds, and gives 124:

    tmp/main --group --timeout 2s sh -c '(trap "echo cleaned up; exit" TERM; sleep 60; true) &'

## How it decides
waitreal reads /proc a few times a second, and each reading is a *look*. It adopts each descendant whose parent has ended, called an *orphan*, so it keeps track of a daemon and sees its exit status. The launch also inherits a marker (`WAITREAL_LAUNCH`) and a pipe, which identify a process that another server starts on its behalf. Only a parent can see an exit status, so it's unknown for such a process, and for one that a shell collects.

Once the launcher has ended and the settling time has passed, waitreal makes a *choice* among the launch's processes. Each of these points outweighs those after it:

1. A pid file that was written during the launch names it.
2. It has the expected name.
3. It isn't a helper.
4. It listens on a socket.
5. It's nearer the top of the process tree.
6. It holds an exclusive file lock.
7. It's still running or has failed, unlike the middle process of a double fork.
8. It's more than two seconds older.

The candidates that lose are the program's *rivals*. These words describe the rest of the work:

- A **tie** is several candidates that no point sets apart. It's reported, and all of them are awaited. The result is the failure of the oldest that failed, or else unknown if any is unknown, or else success.
- A **handover** happens when the program ends without a failure and leaves a process behind, or when a pid file is rewritten. Its **successor** is chosen by the same points.
- **Debris** is what a program leaves by failing. It isn't awaited, since that would hide the failure.
- A **late worker** lost by age alone, or turned up as an orphan with the expected name beside a program that `--name` picked. Its ending counts as in a tie, and it gets your signals. The report lists it under `latecomers`.
- A **supervisor** is an ancestor that outlives the program. It's awaited because it may restart the program, but its own status isn't used.
- A **go-between** is a guess that your signal kills, such as the subshell in `(./job; true) &`. Its children take its place, get that signal and are awaited. So after SIGTERM, a job that exits with 7 gives 7, and one that exits with 0 gives 143. A program that a hint pointed to is never taken for one.

To *cancel* is to send waitreal a signal that stops the work. If that kills the launcher itself, the result is never a success. NOTES.md has the finer rules.

## Limits
Some of these are known bugs, and others follow from the rules. The worst come first.

**Output is lost.**
- `--stop-leftovers` stops the rest of the program's pipeline, such as the sort in `./job | sort > out &`, and still gives 0. Put the pipeline in a subshell, and name that in a pid file.
- With `--group`, a SIGHUP that's meant as a reload kills a helper such as tee, and the program can then die of SIGPIPE. Send it straight to the program.

**It gives 0 though work failed or is still running.** Where no other way is given, have each process that matters write a pid file of its own.
- A cancel that comes just as the program hands over can miss the successor, which runs on. `--stop-leftovers` stops it, but the result is still 0.
- While others in a tie keep ending, a successor isn't picked, so a cancel doesn't reach it. A shorter `--settle` helps.
- An orphan that was never a candidate doesn't count, unless it's a late worker or follows one. So `(sleep 1; setsid -f ./job; sleep 2; true) &` gives 0 even if the job crashes.
- A daemon that detaches early loses to its script, if the pid file names the script.
- A stray background process, or a child that ended and was never collected, speaks for a program that ran in the foreground. So `sleep 2 & ./job; exit $?` gives the sleep's 0. Name the script in a pid file.
- A launcher that fails halfway gives the status of what it did start. Have it write a pid file as its last step.
- A worker that fails while the launcher still runs doesn't count if the launcher collects it, even with `--name`.
- A server that was still starting up when it lost to another's socket or lock doesn't count. Nor does one that SIGTERM killed before the choice, or that only its parent saw fail.
- A worker that its start script left before the choice, and that lost to a socket or a lock, doesn't count.
- A named worker that lost beneath its start script, or beneath `timeout`, only counts once it's orphaned. Until then it isn't awaited, and only `--group` signals it.
- A named successor of the program rules out a late worker's unnamed successor, even one that has failed. Give that one's name to `--name` too.
- With `--group`, a cancel can give 0 if the launcher traps it and collects a killed worker. It can also leave a job running, if that job is in another group, beneath a killed subshell whose script traps the signal. Leave out `--group` for such scripts.
- Work doesn't time out if it overruns its limit and ends during a settling time, or while waitreal alone is suspended. Keep `--settle` short.
- A wrong command line gives 125 and leaves the last run's report, with its success. Remove the report first.
- A bare client of another server, such as `docker run -d`, is taken for the program unless a hint is given, since its work carries neither the marker nor the pipe.

**It gives a failure, or the wrong one.**
- A script that succeeds gives 143 if it kills its own child on the way out, whatever the hints. Have it `wait` for that child before it exits.
- A child that failed and was never collected fails its parent's work, whatever the hints. Have the script `wait` for it before any `exec`.
- A side job that fails before the choice fails the launch, unless SIGTERM itself killed it. Name it with `--helper`.
- With `--group`, a cancel can give 143 in place of the job's own failure. That happens if it kills the launcher and a detached subshell above the job, or if a dying shell collects a step that stopped at once. The second can also give 123.
- Saving the report can break a launcher that clears the report's folder. Keep the report elsewhere.

**It gives 123 for a program that ended well.**
- A script that works wholly in the foreground needs `--name`, with the script's name, since a child that it collected may have been the real program.
- `--name` misses a program that ends as soon as it has taken the name, or that changes its title before the choice. It also misses the script in `node --env-file vars app.js`, though not with `--env-file=vars`. Use a pid file.
- A program whose title ends like a helper's path, as `resize /pics/cat` does, is taken for that helper and left running. Use a pid file.
- Logging with bash's `2> >(tee log)` gives waitreal an earlier child, so it trusts less of what it sees. That can also hide a quick failure. Use `2>&1 | tee log` or `2> log`.

**It waits for the wrong process, or too long.** A hint, or `--helper`, avoids most of these.
- If nobody saw an orphan's parent, where it comes from is a guess. In a tie, a side process may then be awaited and count. Beside a pid file's program, a successor that detaches just as a rival ends may be missed, and a rival's orphan may be taken for the successor.
- A child that a `--helper` detaches between two looks needs a `--helper` of its own.
- With `--stop-leftovers`, leftovers that keep starting others hold back the result.
- Before Linux 5.14, waitreal can't see who holds its pipe or a socket, and uses the other points.

**A signal doesn't do what you expect.**
- Ctrl-C doesn't stop a bash loop around waitreal, which exits with 130 and doesn't die of SIGINT, so add `|| break`. Nor does it stop a job that `sh` started with `&`, which ignores SIGINT. Send SIGTERM.
- A suspended job is killed when its grace ends, with no chance to clean up, since a timeout sends no SIGCONT. You can send that to waitreal yourself.
- `--group` misses a step that starts just as the signal is sent. While a cancelled launcher is settling, it can also reach a command that a trap runs to clean up.
- SIGHUP isn't forwarded if waitreal runs under nohup.

## What's proved, and what's only tested
`stet prove --thorough` checks the proofs. They start from what was read in /proc and the pid files, so "running" means that the last look showed it so, and they cover the calls that return. It's proved that:

- A process is only counted in the launch if there's evidence for it or for an ancestor. No other process is sent a signal, or accepted from a pid file.
- A program that was picked is awaited while it runs, unless a pid file names a new process or the expected name overturns a guess.
- At a choice without a pid file, each running candidate that nobody beats is awaited, so a tie is awaited in full. One that loses by age alone becomes a late worker.
- The wait doesn't end while the topmost ancestor that a program was last seen to have is running. Nor does it end while a possible successor is, unless that has been ruled out, or its predecessor failed or was sent SIGTERM.
- No status is made up. A result that isn't unknown or a timeout is one that waitreal collected for a picked program or a late worker, or else the signal that killed a cancelled launcher.
- The result is only 0 if every program whose ending counts, and every late worker that has ended, exited with 0. Each pid file must also have named a process of the launch, the launch mustn't have timed out, and the launcher mustn't have been seen to die of your signal.
- Until the work is over, each signal that's forwarded goes to every running process that's awaited or whose ending counts. With `--group`, it also goes to the launch's other running processes in their groups.
- If your signal kills an awaited guess at the top of the process tree, the running children that it was seen to leave take its place, unless a hint points elsewhere at that look. This leaves out helpers, and children that already had a part in the work.
- SIGKILL only goes to a process that was sent SIGTERM and has had its whole grace.
- With `--stop-leftovers`, there's no result until a look shows nothing running but processes that the system has refused to signal. This leaves out any whose arguments can't be read, as when it's exiting.

Everything else is only tested. That includes reading /proc, names and pid files, finding every descendant, and passing your options to the proved code. It includes the guesses at who is a rival, debris or a helper's descendant and where an orphan comes from, and much of finding late workers. It also includes that a signal arrives just once, that timeouts and graces end on time, the reports, that work which succeeded gives 0 and not 123, and that waitreal never panics or hangs. Refused signals are only tested against a fake kernel, and passing over a leftover that /proc hides isn't tested.

`stet test --thorough --scripts` runs the tests. Those in src/ play written and generated launches in a model of the kernel. The scripts in test/ use real processes, and need Python 3 and Perl.
