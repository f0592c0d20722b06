# waitreal

Runs a launcher that starts something in the background and exits, works out which descendant is the real program, and waits for that. It forwards signals, follows later handovers, and exits as the real program did.

It's for Linux. Before 5.14 it can't see who holds its pipe or a socket, and uses the other signs.

    stet build
    tmp/main sh -c 'perl -e "sleep 2; exit 7" &'

That takes a little over two seconds, exits with 7, and tells the succession on standard error:

    waitreal: launched sh[4210]
    waitreal: sh[4210] ended: exit code 0
    waitreal: waiting for perl[4211]: no other candidate; descends from the launch
    waitreal: perl[4211] ended: exit code 7
    waitreal: result: exit code 7

## Options
They go before the launcher. The first three can be repeated.

| Option | Meaning |
|-|-|
| `-p`, `--pid-file FILE` | Where the launch writes the real program's process number |
| `-n`, `--name NAME` | What the real program, or its script, is called |
| `--helper NAME` | A program that only runs beside the real one. Some, such as tee and ssh-agent, are known already (src/names.stet) |
| `--settle TIME` | How long a successor has to appear after an awaited process ends. The default is `500ms` |
| `--report FILE` | Keep a report in JSON there. It's replaced as things happen, and has a `result` once the wait is over |
| `-q`, `--quiet` | Don't tell the succession on standard error |

This one waits for the second sleep only, and reports the first as left running:

    tmp/main -p tmp/job.pid --report tmp/job.json sh -c 'sleep 5 & sleep 1 & echo $! > tmp/job.pid'

| Exit code | Meaning |
|-|-|
| the program's, or 128 + its signal | Its ending was observed |
| 123 | Its exit status is unknown |
| 125 | waitreal itself failed, or its command line is wrong |
| 126, 127 | The launcher can't be run, or wasn't found |

A program can exit with those codes too. The report tells them apart.

## How it decides
**Who belongs to the launch.** waitreal adopts its descendants' orphans, so it keeps track of a daemon and sees its exit status. The launch also inherits a marker (`WAITREAL_LAUNCH`) and a pipe, which identify a process that some other server starts on its behalf. Only a parent can see an exit status, so for such a process, or one that a shell collects, it's unknown.

**Which is the real program.** Once the launcher has ended and the settling time has passed, each of these outweighs those after it. Candidates that still tie are reported, and all are awaited.

1. A pid file that was written during the launch names it.
2. It has the expected name.
3. It isn't a helper.
4. It listens on a socket.
5. It's nearer the top of the process tree.
6. It holds an exclusive file lock.
7. It's still running or has failed, unlike the middle process of a double fork.
8. It's more than two seconds older.

**Handovers.** When the program ends without a failure, what it leaves behind is weighed in the same way. A rewritten pid file is a handover too.

**Late workers.** A candidate that lost by age alone is part of the work, even if it ends before the older one. Its ending counts as in a tie: the result is the failure of the oldest that failed, or else unknown if any is unknown, or else success. Its failure doesn't cut short the wait for the older one. The JSON report lists it under its stage's `latecomers`.

**Go-betweens.** In `(./job; true) &`, the subshell is taken for the program. If a forwarded signal kills such a program, its children that aren't helpers take its place: they get that signal once and are awaited, and so on down. The result is the failure of the oldest of them that fails, or else the go-between's death. So after SIGTERM, a job that exits with 7 gives 7, and one that exits with 0 gives 143. In the JSON report, each has a `replaces_pid`.

That is a guess, since nothing can tell for sure whether a process is only a go-between. A hint avoids it: a program that a pid file or `--name` pointed to is never taken for one.

NOTES.md has the finer rules.

## Limits
- A script that works wholly in the foreground needs `--name`, with the script's name. Otherwise its result is unknown, since a child that it collected may have been the real program.
- A bare client of another server, such as `docker run -d`, is taken for the program unless a hint is given, since its work carries neither the marker nor the pipe.

## What's proved
- The decision to stop waiting is never made while an awaited process is recorded as running.
- A result that isn't unknown is the recorded ending of one of the programs that answer for the work, or of a late worker. It's a success only if all of those programs, and every late worker that has ended, exited with 0. Only a success gives exit code 0.
- If a process on the list of late workers is recorded as having failed, the result is a failure.
- A pid file's holder only ever changes to a process that has the number in the file, and is on the list of the launch's processes.
- If there are candidates, weighing picks at least one, and none that another beats on points 2 to 6. It never drops a running candidate that nobody beats on those points or on age.
- The relay addresses each signal that it holds to every awaited process, and to nobody else. It keeps them while nobody is awaited.

Everything else is only tested: reading /proc and pid files, who belongs to the launch, recording endings, who is a candidate or a late worker or answers for the work, which of several failures is given, handovers, go-betweens, the sending of signals, and the reports. src/succession.tests plays generated launches, cancellations and staggered workers, and the scripts in test/ use real processes. They need Python 3 and Perl.
