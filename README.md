# waitreal

Runs a launcher that starts something in the background and exits, works out which descendant is the real program, and waits for that. It forwards signals, follows later handovers, and exits as the real program did.

It's for Linux. Before 5.14 it can't see who holds its pipe or a socket, and uses the other signs.

    stet build
    tmp/main sh -c 'perl -e "sleep 2; exit 7" &'

That takes a little over two seconds, exits with 7, and tells the succession on standard error:

    waitreal: launched sh[4210]
    waitreal: sh[4210] ended: exit code 0
    waitreal: waiting for perl[4211]: no other candidate; descends from the launch
    waitreal: perl[4211] ended: exit code 7
    waitreal: result: exit code 7

## Options
They go before the launcher. The first three can be repeated.

| Option | Meaning |
|-|-|
| `-p`, `--pid-file FILE` | Where the launch writes the real program's process number |
| `-n`, `--name NAME` | What the real program, or its script, is called |
| `--helper NAME` | A program that only runs beside the real one. Whatever is seen beneath it is a helper too, unless it's the launcher or a hint points to either. Some, such as tee and ssh-agent, are known already (src/names.stet) |
| `--settle TIME` | How long a successor has to appear after an awaited process ends. The default is `500ms` |
| `--timeout TIME` | Send SIGTERM if the work is still running this long after the launcher's start, and give 124 |
| `--grace TIME` | Send SIGKILL to a process that's still running this long after waitreal sent it SIGTERM. The default is `10s` with `--timeout` or `--stop-leftovers`, and otherwise nothing is killed |
| `--group` | Send each forwarded signal to the launch's other processes in the awaited one's process group too |
| `--stop-leftovers` | Once the work is over, stop every process of the launch that's still running, and wait for it |
| `--report FILE` | Keep a report in JSON there. It's replaced as things happen, and has a `result` once the wait is over |
| `-q`, `--quiet` | Don't tell the succession on standard error |

This one waits for the second sleep only, and reports the first as left running:

    tmp/main -p tmp/job.pid --report tmp/job.json sh -c 'sleep 5 & sleep 1 & echo $! > tmp/job.pid'

| Exit code | Meaning |
|-|-|
| the program's, or 128 + its signal | Its ending was observed |
| 123 | Its exit status is unknown |
| 124 | The launch timed out |
| 125 | waitreal itself failed, or its command line is wrong |
| 126, 127 | The launcher can't be run, or wasn't found |

A program can exit with those codes too. The report tells them apart.

## Under a scheduler
This gives a job an hour, and leaves nothing running:

    tmp/main --timeout 1h --grace 30s --stop-leftovers --report tmp/job.json ./start-job

**The limit** counts across all handovers. The launch has timed out if an awaited process is running when it passes, or a running one becomes awaited afterward. waitreal then acts as if you had sent it one SIGTERM. It gives 124 however the processes end, and the report's `result` has the status `timed_out`. Work that ended in time hasn't timed out, even if settling or stopping leftovers passes the limit. Nor has a launch that you had already sent SIGTERM.

**A grace** starts with the first SIGTERM that waitreal sends a process, forwarded or its own. A program that's then killed has failed, with 137 if its ending was seen. If it was a go-between or the launcher, that SIGKILL counts as a forwarded signal, but what's passed on is SIGTERM.

**Graces can add up,** since each process has its own clock. If a launcher, the subshell beneath it, its job and a leftover all ignore SIGTERM, the line above takes an hour and four graces, plus settling times. Allow for that in the scheduler's own limit.

**Leftovers** are helpers, beaten rivals, debris, their descendants, and any that appear while those are being stopped. Each gets SIGTERM, unless waitreal has sent it one already, and any signals that you send meanwhile. None changes the result or becomes a successor. The report lists them under `stopped`, with their endings, and only has a `result` once they're gone. One that waitreal isn't permitted to signal is reported as left running. A program that it can't signal is still awaited, even past the limit. Without `--stop-leftovers`, leftovers are left alone once the work is over, even after a timeout.

## Signalling a script's steps
A shell only runs its trap once the current step has ended, so a script that cleans up on SIGTERM needs its step to get the signal too:

    tmp/main --group --timeout 1h sh -c 'setsid ./batch-script &'

With `--group`, each signal that's forwarded to an awaited process, including a timeout's SIGTERM, also goes at once to the launch's other running processes in its process group, helpers included. The awaited process gets it first, so that a script doesn't go on to its next step. The group is the one that it's in at the time. A worker that has moved to another isn't reached this way, and nor is a process outside the launch that shares the group.

Each process gets the signal once, however many awaited processes share its group, and not again on taking a go-between's place or becoming a successor or a leftover. Such a SIGTERM starts a grace like any other. But getting a signal doesn't make a process awaited, or its ending count, so add `--stop-leftovers` to see every grace through.

If the signal kills the program's supervisor, and no hint pointed to the program, the supervisor's children get the signal once and are awaited, whatever their group. Their endings don't count.

## How it decides
**Who belongs to the launch.** waitreal adopts its descendants' orphans, so it keeps track of a daemon and sees its exit status. The launch also inherits a marker (`WAITREAL_LAUNCH`) and a pipe, which identify a process that some other server starts on its behalf. Only a parent can see an exit status, so for such a process, or one that a shell collects, it's unknown.

**Which is the real program.** Once the launcher has ended and the settling time has passed, each of these outweighs those after it. Candidates that still tie are reported, and all are awaited.

1. A pid file that was written during the launch names it.
2. It has the expected name.
3. It isn't a helper.
4. It listens on a socket.
5. It's nearer the top of the process tree.
6. It holds an exclusive file lock.
7. It's still running or has failed, unlike the middle process of a double fork.
8. It's more than two seconds older.

**Early crashes.** A dead process has no open files. So a candidate that has already been seen to fail when it's weighed, and loses only by point 4 or 6, is reported and counts as in a tie, unless SIGTERM killed it. The winner is still awaited.

**Handovers.** When the program ends without a failure, what it leaves behind is weighed in the same way. A successor is weighed only against others from the same program, and an orphan that could have come from several only against its own descendants. A rewritten pid file is a handover too.

**Beaten rivals.** A name that a rival already had gives it no second chance if it lost to a pid file, or by more than age at the top of the process tree. One that was still beneath another, such as its start script, can be a late worker once it's orphaned, but never replaces the program or pushes out its successor. What a rival beside the program leaves after losing to a pid file has lost too, unless a hint points to it. That includes an orphan whose parent nobody saw, if it turns up within the settling time of that rival's ending, while the program still runs.

**Pid files.** If one of them never names a process of the launch, because it's missing, empty, stale or refused, a success becomes unknown. A failure stands, and the wait gets no longer. The reason names the file, as does `pid_files` in the JSON report's `result`.

**Late workers.** A candidate that lost by age alone is part of the work, even if it ends before the older one. So is a new orphan that's seen to have the expected name, even if it lost a choice while it was beneath another, or a beaten rival that takes that name, while a program that `--name` picked is awaited and no pid file names one, unless it's a failed program's debris. Its ending counts as in a tie: the result is the failure of the oldest that failed, or else unknown if any is unknown, or else success. Its failure doesn't cut short the wait for the older one. The JSON report lists it under its stage's `latecomers`, along with any successor of its own that ends before its turn. Each stays in the report, and in memory, until the wait is over.

A running late worker, or the successor that it has left, gets each forwarded signal without waiting for its turn. From then on it's awaited as one of a tie, however the older one ends, and it can be a go-between. That starts a stage whose `reason` is `signaled`.

**Go-betweens.** In `(./job; true) &`, the subshell is taken for the program. If a forwarded signal kills such a program, its children that aren't helpers take its place: they get that signal once and are awaited, and so on down. The result is the failure of the oldest of them that fails, or else the go-between's death. So after SIGTERM, a job that exits with 7 gives 7, and one that exits with 0 gives 143. In the JSON report, each has a `replaces_pid`. A supervisor, which is an ancestor that's awaited because it has outlived the program, can be a go-between too.

That is a guess, since nothing can tell for sure whether a process is only a go-between. A hint avoids it: a program that a pid file or `--name` pointed to is never taken for one, and nor is its supervisor.

**A cancelled launcher.** If a forwarded signal kills the launcher, a result that would be a success becomes that death, so cancelling `sh -c './step1; ./step2'` gives 143 even if step1 stops cleanly. A failure or an unknown stands. Unless a hint points to the launcher, its children that aren't helpers take its place, as a go-between's do, and whatever is then picked as the program gets the signal too. The JSON report lists those that took its place in the launcher's stage.

NOTES.md has the finer rules.

## Limits
- A script that works wholly in the foreground needs `--name`, with the script's name. Otherwise its result is unknown, since a child that it collected may have been the real program.
- An orphan that was never a candidate doesn't count, unless it's a late worker or follows one. So `(sleep 1; setsid -f ./job; sleep 2; true) &` gives 0 even if the job crashes at once.
- A named worker that lost beneath its start script is only a late worker once that script has left it. Until then, a signal only reaches it through `--group`, and if the script collects it, its ending doesn't count.
- Counting an early crash is a guess. A side job that fails before the choice fails the launch, as does one that's stopped by another signal than SIGTERM, or that catches SIGTERM and exits with an error. A server doesn't count if SIGTERM killed it, if only its parent saw it fail, or if it was still starting up when it lost.
- Which program an orphan comes from is a guess, if nobody saw its parent. It could be any in the tie that had ended by a settling time after it turned up, or beneath which some process has ended. So in a tie, a side process that would have lost to its own program's successor may be awaited too, and its ending counts.
- That such an orphan comes from a pid file's beaten rival is a guess too. If the program detaches its own successor within the settling time of a loser's ending, and runs on past both, that successor isn't followed without a hint. A rival's unseen orphan can still be taken for the successor if it turns up at another time, or during a handover.
- A child that a `--helper` detaches between two looks is never seen beneath it, so it needs a `--helper` of its own.
- SIGHUP isn't forwarded if waitreal runs under nohup.
- A bare client of another server, such as `docker run -d`, is taken for the program unless a hint is given, since its work carries neither the marker nor the pipe.
- Work that overruns its limit and ends while waitreal alone is suspended hasn't timed out, since Linux doesn't say when a process ended.
- With `--stop-leftovers`, leftovers that keep starting others hold back the result.
- `--group` goes by a look at /proc just before the signal is sent, so it misses a step that starts in between.
- With `--group`, as with Ctrl-C, a step that stops at once may be collected by its dying shell, and then nobody sees its status. The result is the go-between's death, or unknown if a cancelled launcher leaves no program.

## What's proved
The proofs start from what was read in /proc and the pid files, so "running" means that the last look showed it so. They cover the calls that return. That waitreal doesn't panic or loop forever is only tested, and so is that your options reach the proved code. REVIEWS.md lists bugs that were found outside the proofs.

**Who belongs** (src/family.stet, src/watch.stet)
- A process is counted in the launch only if there's evidence for it or for an ancestor. Evidence is being the launcher, having been counted at the last look, being adopted by a wrapper with no earlier children, or being found with the marker or the pipe.
- The wrapper and anything older than the launcher are never counted. Any other process with evidence of its own always is.
- No signal is sent to a process that hasn't been counted.
- A pid file's holder only ever changes to a process that has the number in the file, and has been counted.

Finding every descendant, searching the right processes for the marker and the pipe, recognizing those, handing each counted process on to the rules below, and accepting a good pid file are only tested.

**Waiting** (src/succession.stet, src/election.stet, src/weighing.stet)
- The wait for the work goes on exactly while an awaited process is running, or has ended and its successors are yet to be looked for, or a late worker has been found that's owed a signal.
- A program that was picked is awaited while it runs. A running process only stops being awaited when any of the pid files names a new process, or when it's a guess and another has the expected name, and isn't recorded as having lost with it. A successor that no hint points to is a guess, even if a hint pointed to its predecessor.
- Unless it has failed, a candidate is never picked if one that it's weighed against beats it on points 2 to 6 or on age. Each running candidate that nobody beats is awaited and its ending counts, so a tie is awaited in full. One that loses by age alone becomes a late worker.
- That goes for successors too. The wait doesn't end while a possible successor is running, unless that has been passed over, or its predecessor failed or was sent SIGTERM. If two new orphans were seen as the children of different awaited programs, neither pushes out the other.
- Nor does the wait end while a program's supervisor is running. That's the topmost ancestor that the program was last seen to have.
- When the pid files name others, each of those that's running is awaited. That can be put off only while the launcher is awaited, or after SIGTERM.

Who is passed over, as a beaten rival, a loser's orphan, a helper's descendant or debris, is only tested. So are which program any other orphan comes from, that a late name doesn't push out another program's successor, recording who lost with the name and ignoring it afterward, that such a late worker pushes out no successor, which orphans of a cancelled launcher's children are candidates, that no hint unseats those children, keeping one pid file's successors when another changes, following a supervisor's restarts, point 7, that a late name does overturn a guess, and that a successor is looked for on time.

**The result** (src/succession.stet, src/roster.stet, src/observer.stet)
- A status is only recorded if the wrapper collected it for that process's number. A process that vanishes without one has an unknown ending.
- A launch that has timed out gives 124, and so is never a success. The rest of this list is about those that haven't.
- A result that isn't unknown is the recorded ending of a picked program whose ending still counts, or of a late worker, or else a cancelled launcher's death. It's a success only if all such programs, and every late worker that has ended, exited with 0. If any of them is recorded as having failed, it's a failure. Only a success gives exit code 0.
- A candidate that has failed by the time that it's weighed comes to count, unless SIGTERM killed it or another beats it on point 2, 3 or 5.
- It's a success only if each pid file has named a process of the launch.
- Once the launcher is seen to have died of a forwarded signal, it's never a success. No other ending counts as its being cancelled.
- Otherwise the launcher's status only comes to count if a hint points to it, or if there are no hints, it collected no child, and no other candidate was seen.
- A program's failure or unknown ending goes on counting until a hint points to another program. If a hint pointed to it and it was seen to fail, that takes a change in the pid files. An unknown ending has no such protection: the proof lets any running process with the expected name replace it, restart or not, unless that one is recorded as having lost with the name.
- When late workers are looked for, while a program that `--name` picked is running and no pid file names one, each new orphan with the name becomes one, unless it's debris or has been passed over. That includes one that's recorded as having lost while it was beneath another.
- A late worker stays on the list until the pid files name a new holder, or an awaited process has the expected name and it hasn't.

That every early failure is among the candidates, looking for late workers at each look, telling debris, keeping track of a loser's name until it's orphaned, counting one that's orphaned during a handover, finding a late worker's successors and the rivals that take the expected name, which of several failures is given, and that work which succeeded gives 0 and not unknown, are only tested.

**Signals** (src/forwarding.stet, src/relay.stet, src/go_betweens.stet, src/watch.stet)
- Until the work is over, forwarded signals go only to awaited processes that are running, or with `--group` to their groups, and are held while there are none. Each of those awaited is sent a signal at least as many times as the wrapper got it. Without `--group`, it's also sent all that were kept for it from a handover.
- Every running late worker, and every running program whose ending counts, is sent each signal at the next look, and is awaited.
- A signal that goes to others during a handover is kept, as many times as it came.
- After SIGTERM, each later awaited process that hasn't been sent one is sent it once.
- If a forwarded signal kills an awaited guess at the top of the process tree, or a launcher that no hint points to, the running children that it was seen to leave take its place. They're awaited, unless a hint points elsewhere at that same look. This leaves out helpers, and children that already had a part in the succession. It says nothing of a subshell or supervisor that `--group` kills before it's awaited.
- A child that takes a place is sent the signal that killed its parent, unless it has been sent one of that kind before. For the wrapper's SIGKILL, it's sent SIGTERM.
- Nobody takes the place of a process that was seen to exit.

Telling that a signal killed a process whose status nobody saw, go-betweens further down the tree, children that nobody saw start, go-betweens that die together, a late worker that a signal to the whole group kills, signalling a late worker's successor, giving a kept signal to the right successor, giving a cancelled launcher's signal to the program that's then picked, that a hint rules a go-between out, that a newly picked program or a late worker gets no signal twice, the order of signals, and catching them in the first place are only tested.

**Groups** (src/groups.stet, src/forwarding.stet)
- With `--group`, when a signal is first forwarded, it goes at once to every running process of the launch that shares a group with a running awaited one.
- Until the work is over, a process that isn't awaited only gets a forwarded signal just after an awaited one in its group does.

That no process gets the same signal twice is only partly proved. The wrapper numbers your signals, as the first SIGHUP, the second and so on, and it's proved that until the work is over, no process is sent the same one twice. That a signal which goes to a later process keeps the right number, and so isn't doubled or lost, is only tested.

Also only tested are that such a signal reaches the later process's group, that a leftover gets no second SIGTERM, reading a process's group, the order within a group, awaiting a late worker that has had the signal, finding a job whose subshell died before the go-between, and putting a killed supervisor's children in its place.

**Limits, graces and leftovers** (src/time_limit.stet, src/grace.stet, src/sweep.stet, src/watch.stet)
- A check of the limit times the launch out just if the limit has passed, an awaited process is running, and no SIGTERM has come before. One SIGTERM is then held for forwarding.
- SIGKILL goes only to a process of the launch whose whole grace had run out by the time of a look. A grace only starts once SIGTERM has been sent to that process, and is never restarted.
- With `--stop-leftovers`, no result is told, saved or returned until a look shows nothing running but processes that the system has refused to signal. The proof doesn't cover a process whose arguments can't be read, as when it's exiting.

Working out when the limit passes, checking it at each look, looking on time, that a SIGKILL that's due is sent and counts as forwarded, that each leftover gets SIGTERM and your signals, trying a refused one again, waiting for one that's exiting, and not waiting for one that's out of reach are only tested. Refusals are only tested against a fake kernel. Passing over a leftover that /proc hides isn't tested.

## What's tested
Everything else is only tested too: reading /proc and pid files, names and open files, starting the launcher, the reports, and that a full standard error holds nothing up. src/succession.tests plays generated launches, cancellations, hidden processes, several pid files, staggered workers, handovers amid signals, named orphans, renamed rivals, process groups, early crashes, ties with unlike successors, losers' names and orphans, slow start scripts, helpers' descendants and killed supervisors. src/watch.tests plays launches that resist SIGTERM, and the scripts in test/ use real processes. They need Python 3 and Perl.
