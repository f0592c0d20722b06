# Notes

## Open questions about the spec
- **Do rules 19 and 20 cover a worker that its start script left before the choice, and that then lost to a socket or a lock?** They're taken not to, since it lost at the top of the tree, and so gets no second chance. Beside a named server, a worker with a slow start script therefore counts, and one with a quick script doesn't.

## Rules that must always hold
1. I'm never told that the work is over while the program that was picked is still running.
2. A process that's named in a file is accepted only with evidence that it belongs to my launch.
3. When candidates tie, I'm told, and all of them are awaited.
4. An exit status that nobody saw is given as unknown, whatever the launcher returned.
5. My signals reach whoever is being awaited, and never a process outside my launch.
6. When the program hands over to another, the waiting and the signals follow.
7. If my signal kills only a go-between, the job beneath it gets that signal, and I'm not told that the work is over while that job runs. A supervisor can be a go-between.
8. I'm never told that the work succeeded when a worker that lost by age alone was seen to fail.
9. I'm never told that the work succeeded unless each of my pid files named a process of my launch.
10. When I cancel, every running worker whose ending counts gets my signal, and I'm not told that the work is over while it runs.
11. If my signal kills the launcher, I'm never told that the work succeeded.
12. The wrapper sends SIGKILL only to a process of my launch that it has sent SIGTERM, and that has had its whole grace.
13. I'm never told that work which timed out succeeded.
14. With `--stop-leftovers`, I get no result while a process of my launch that the wrapper can see and signal is running.
15. With `--group`, the wrapper gives no process the same signal of mine twice.
16. I'm never told that the work succeeded when a candidate that lost only by open files had already been seen to fail when it was weighed, other than by SIGTERM.
17. When programs in a tie hand over, one's successor never pushes out another's. But until a hint has matched, a process with the expected name overturns the whole tie, even if it's the successor of one of them.
18. A rival never replaces the program, or hides its ending, by a name that it had when it lost by more than age.
19. With `--name` and no pid file, I'm never told that the work succeeded when a named worker that its start script left, while the named program ran, was seen to fail.
20. When I cancel, each such worker that's running gets my signal once, and is awaited.

## Other rules
Picking the program:
- The launcher is the one awaited for as long as it runs, whatever a pid file says.
- A launcher that leaves nothing behind is the program if a pid file or `--name` points to it, or if neither option was given and it never had a child. Otherwise the result is unknown, even if the launcher failed, since a child that it collected may have been the real program.
- Age favors the older, by more than two seconds. The younger is still awaited afterward, unless the older failed and no signal was forwarded.
- A pid file or an expected name that turns up later overturns a guess or a tie. But once a hint has matched, a name doesn't overturn the successors of several programs. Open files only count when a choice is being made.
- A rival at the top of the tree that's running when it loses by open files is a leftover, even if it fails afterward. So `sh -c './job 1 5 & ./server 3 0 &'` gives the server's 0.
- Linux's own name for a process stops at 15 bytes. A longer name matches on that much, unless the process's arguments spell out another.
- Helpers alone aren't a program, unless the launcher is a helper itself or a hint points to one.
- A process that was seen beneath a `--helper` stays a helper when it's orphaned, and so is what's seen beneath it. That stops at a process that a hint points to or whose ending counts, so that this can still hand over. The helpers that are known already pass nothing down, since some of them run the program.
- A process that's older than the launch never belongs to it.
- If the wrapper had children before the launch, an orphan that wasn't seen descending from the launcher needs the marker or the pipe, and a lone launcher needs a hint. Otherwise every adopted orphan belongs, which for process 1 is every orphan in its container.

Pid files:
- The number is the whole first line. A file that hasn't changed since before the launch is ignored.
- Removing a file, or writing something in it that's refused, doesn't unseat the process that it named.
- With several files, all their holders are awaited, as a tie. While one file names a process that has ended without a failure, a change to another only unseats that file's own holder, and no successor or late worker.

Handovers and the result:
- The result of a tie is the failure of the oldest that failed, or else unknown if any is unknown, or else success.
- A program that failed has no successor, unless it was a go-between, a pid file names one, or it was a guess and a process has the expected name.
- Nor does a child that it was seen to have become the successor of another in its tie.
- A helper, or a rival that lost by more than age, doesn't become a successor by outliving the program. But if the winner had already ended when it was picked, a younger rival may be its child, and is followed.
- An orphan that was seen to come from a beaten rival has to hold its own against every other candidate, and pushes out no program's successor. Once that rival has been gone for the settling time, the orphan is treated as one whose parent nobody saw.
- A candidate that has lost by age alone goes on counting, even if the older one's successor outweighs it. Only a pid file, or an expected name that another has and it lacks, rules it out. It never pushes that successor out. If it hands over before its turn, what it leaves is weighed when the older one ends, as the successors of another program. Any of that which ends first, and isn't a helper, counts as a late worker. That includes an orphan whose parent nobody saw, if it turned up within the settling time of the handover.
- A beaten rival that takes the expected name is a late worker if it's seen with that name while a program that the name picked is running. That includes a guess that the name overturned, but not a rival that already had the name when it lost.
- A process that had an expected name when it lost by more than age is from then on treated as if it had none. But one that was beneath another then becomes a late worker, and has its name back, if it's seen as an orphan with that name while a program that the name picked is running or in its settling time. No pid file may name a program, and it mustn't be debris.
- Neither kind can take over by that name, and nor can its own workers while it runs. For what the program itself leaves by ending, the name still counts when successors are weighed. But a late worker that lost with the name, and was orphaned before that, pushes out no successor even if it descends from the program. Nor does its turn rule out an unnamed late worker.
- A rival beside a pid file's program is any process that was running at the choice, and is neither its ancestor nor its descendant. Whatever comes from one has lost, through any number of handovers. Who has lost is worked out again when the pid files change.
- A failed program's debris, which the expected name doesn't make a late worker, is what it left and whatever is seen beneath that. It includes an orphan whose parent nobody saw, if that turned up within the settling time of the failure.
- An ancestor that outlives the program is awaited as a supervisor, after any successors, since it may restart it. Its own status isn't used. A restart is followed by its pid file or its name, and then only the new run counts.
- Apart from that, a successor's success doesn't cover for a predecessor's unknown ending.
- A success becomes unknown if a pid file names a process that was never seen, or if `--name` was given and no hint ever matched.
- A program that /proc stops showing is taken to have ended, with an unknown status. If it's seen running before the wait is over, it's awaited again, beside any successor.
- Without `--stop-leftovers`, processes that are left over when the wait ends are reported, and left alone. The work never dies with the wrapper.

Signals:
- All that can be caught are forwarded, except SIGCHLD, SIGTSTP, SIGXCPU, SIGPROF and SIGVTALRM. SIGPIPE, SIGURG, SIGTTIN, SIGTTOU, SIGXFSZ, SIGABRT and the faults can't be caught here, and nor can SIGHUP under nohup.
- One that comes during a handover goes at once to the rest of a tie, and to the successor when that's picked. If several are handing over, a successor whose parent nobody saw is taken to follow the one that ended nearest to when it turned up.
- Any forwarded signal, even SIGWINCH, makes a late worker awaited. If it has handed over, all that it left gets the signal without being weighed, except for helpers.
- SIGTERM is repeated to each later successor. Once a program has been sent it, only a pid file or the expected name makes its ending a handover.
- The launch shares the wrapper's process group, so that it can use the terminal. A signal to the whole group, such as Ctrl-C, can therefore reach the program twice, once directly and once through the wrapper. With `--group`, that goes for the rest of the launch in that group too.

With `--group`:
- Supervisors, beaten rivals and debris in the group get the signal too, as with Ctrl-C. So a SIGHUP that's meant as a reload kills any of them that doesn't catch it.
- All of the awaited processes that are due a signal get it first, and then the rest of their groups, from the top of the tree down.
- A signal that's passed on, kept or repeated for a later awaited process goes to that one's group too, to those that haven't had it. That can include a command that another has since started to clean up. If the later one has had it already, nothing is sent.
- If the group's signal kills any ancestor of a guessed program, that one's children take its place at once, whatever their group. They're listed beside the program, in a stage whose reason is `go_between`, but don't make it a tie. An ancestor above that one is still awaited as a supervisor.
- Otherwise, getting a signal through the group doesn't make a process awaited, and it never makes its ending count. A late worker that has had one that way is awaited just when it would otherwise have been sent it.
- A process that got SIGTERM through the group has been told to stop, so its ending isn't a handover.
- If a go-between's signal also reaches processes beneath it, and they end too soon to take its place, their orphans count as its children. That leaves out the orphans of a helper, or of one that a hint points to, and any that are awaited by then.
- A process that the signal kills just before the launcher isn't a candidate, if a job from beneath it takes a place.
- SIGKILL doesn't go to the group, since each process has its own grace.
- A signal that the system refuses isn't forwarded to that process again.

Go-betweens:
- Its children take its place without a settling time, and rank as it did in a tie. They also get any signals that it was sent after the one that killed it, but not one that they've already had.
- A supervisor isn't one if a hint pointed to the program. Otherwise its children stand in as supervisors, so their status isn't used.
- One that catches the signal, and then dies of it all the same, is still a go-between.
- If only its parent sees how it ends, it's taken to have died of a signal that it wasn't catching, ignoring or blocking when that was sent. This can't be told for a real-time signal. Its own status stays unknown, so that's the result unless a child fails.
- A process that's orphaned between the last look and its death counts as its child, unless it's known to come from elsewhere.
- If a signal to the whole group kills it before the wrapper's copy is forwarded, that counts as forwarded.

A cancelled launcher:
- Its children get the signal at once, and the program gets it when it's picked, after the settling time. The children are weighed along with the rest, so a daemon that one of them outweighs isn't picked.
- The children, and those that take their places, stay awaited whatever a hint says. Their endings count as in a tie, where each child ranks by its own age.
- What one of them leaves by failing, or by obeying SIGTERM, is only a candidate if it outweighs that one.
- If a pid file was never written, the result is 123 and not the launcher's death, unless something failed.
- If a hint points to the launcher, a program that's picked beside it only gets the signal if that's SIGTERM.

Time limits, graces and leftovers:
- A grace starts when SIGTERM is really sent. One that the system refuses starts none.
- Without `--stop-leftovers`, the wrapper doesn't stay to finish a grace. So a process that isn't awaited, as when a hint has unseated it or its SIGTERM came through the group, is only killed if its grace ends before the wait does.
- The limit is judged by the first look after it, since Linux doesn't say when a process ended.
- A SIGKILL or a leftover's SIGTERM that's refused is tried again at each look, and complained of once.
- Leftovers get SIGTERM from the top of the tree down. So does a command that one of them runs to clean up, once it's seen.
- A signal that was held for a successor that never came doesn't go to the leftovers.
- A leftover that /proc hides isn't stopped, waited for or reported, and doesn't change the result.
- `--quiet` also leaves out the lines about a timeout, SIGKILL and leftovers.

The launch's surroundings:
- It gets the caller's streams, descriptors and variables, except for variables that begin with `STET_`.
- The pipe is descriptor 63, or another if the caller's are in the way. It's left out if it would cost one of those, as when 3 is a device.
- If standard error is full, the wrapper's lines are kept back, and it only waits for the reader once the work is over.
- If /proc hides one of the wrapper's children before the work is over, or the first or last report can't be saved, the wrapper exits with 125.
