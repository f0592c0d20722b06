# Notes

README.md explains the words that these rules use, and lists their known limits.

## Rules that must always hold
1. I'm never told that the work is over while the program that was picked is still running. When it hands over to another, the waiting and the signals follow.
2. A process that's named in a file is accepted only with evidence that it belongs to my launch.
3. When candidates tie, I'm told, and all of them are awaited. When they hand over, one's successor never pushes out another's. But until a hint has matched, a process with the expected name overturns the whole tie, even if it's the successor of one of them.
4. An exit status that nobody saw is given as unknown, whatever the launcher returned.
5. My signals reach whoever is being awaited, and never a process outside my launch. With `--group`, the wrapper gives no process the same signal of mine twice.
6. If my signal kills only a go-between, the job beneath it gets that signal, and I'm not told that the work is over while that job runs. A supervisor can be a go-between.
7. I'm never told that the work succeeded when a late worker was seen to fail. That means one that lost by age alone or, with `--name` and no pid file, a named worker that its start script left while the named program ran.
8. When I cancel, every running worker whose ending counts gets my signal, and I'm not told that the work is over while it runs. A named worker that its start script left, as in rule 7, gets it just once.
9. I'm never told that the work succeeded when a candidate that lost only by open files had already been seen to fail when it was weighed, other than by SIGTERM.
10. I'm never told that the work succeeded unless each of my pid files named a process of my launch.
11. I'm never told that the work succeeded if it timed out, or if my signal killed the launcher.
12. A rival never replaces the program, or hides its ending, by a name that it had when it lost by more than age.
13. The wrapper sends SIGKILL only to a process of my launch that it has sent SIGTERM, and that has had its whole grace.
14. With `--stop-leftovers`, I get no result while a process of my launch that the wrapper can see and signal is running.

## Other rules
Picking the program:
- The launcher is the one awaited for as long as it runs, whatever a pid file says.
- A launcher that leaves nothing behind is the program if a hint points to it, or if no hint was given and it never had a child. Otherwise the result is unknown, even if the launcher failed.
- A hint that turns up later overturns a guess or a tie. Open files only count when a choice is being made.
- An early crash that counts by rule 9 is reported as one of a tie, and the winner is still awaited.
- Linux's own name for a process stops at 15 bytes. A longer name matches on that much, unless the process's arguments spell out another.
- Helpers alone aren't a program, unless the launcher is a helper itself or a hint points to one.
- A process that was seen beneath a `--helper` stays a helper when it's orphaned, and so is what's seen beneath it. That doesn't go for a helper that's the launcher or that a hint points to, and it stops at a process that a hint points to or whose ending counts. The helpers that are known already pass nothing down, since some of them run the program.
- A process that's older than the launch never belongs to it.
- If the wrapper had children before the launch, an orphan that wasn't seen descending from the launcher needs the marker or the pipe, and a lone launcher needs a hint. Otherwise every adopted orphan belongs, which for process 1 is every orphan in its container.

Pid files:
- The number is the whole first line.
- Removing a file, or writing something in it that's refused, doesn't unseat the process that it named.
- With several files, all their holders are awaited, as a tie. While one file names a process that has ended without a failure, a change to another only unseats that file's own holder, and no successor or late worker.
- A file that never names a process of the launch doesn't lengthen the wait or hide a failure. The reason for the unknown result names the file, as does `pid_files` in the report's `result`.

Handovers and the result:
- A program that failed has no successor, unless it was a go-between, a pid file names one, or it was a guess and a process has the expected name. Nor does a child that it was seen to have become the successor of another in its tie.
- A successor is weighed only against others from the same program, and an orphan that could have come from several only against its own descendants. If nobody saw its parent, it could come from any in the tie that had ended by a settling time after it turned up, or beneath which some process has ended.
- A successor that no hint points to is a guess, even if a hint pointed to its predecessor. But once a hint has matched, a name doesn't overturn the successors of several programs.
- A supervisor is awaited after any successors. A restart is followed by its pid file or its name, and then only the new run counts. Apart from that, a successor's success doesn't cover for a predecessor's unknown ending.
- A success becomes unknown if a pid file names a process that was never seen, or if `--name` was given and no hint ever matched.
- A program that /proc stops showing is taken to have ended, with an unknown status. If it's seen running before the wait is over, it's awaited again, beside any successor.

Rivals:
- A helper, or a rival that lost by more than age, doesn't become a successor by outliving the program. But if the winner had already ended when it was picked, a younger rival may be its child, and is followed.
- An orphan that was seen to come from a rival has to hold its own against every other candidate, and pushes out no program's successor. Once that rival has been gone for the settling time, the orphan is treated as one whose parent nobody saw.
- A process that had an expected name when it lost by more than age is from then on treated as if it had none, and its own workers can't take over by that name while it runs. For what the program itself leaves by ending, the name still counts when successors are weighed.
- A rival beside a pid file's program is any process that was running at the choice, and is neither its ancestor nor its descendant. Whatever comes from one has lost too, through any number of handovers, unless a hint points to it. That includes an orphan whose parent nobody saw, if it turns up within the settling time of that rival's ending, while the program still runs. Who has lost is worked out again when the pid files change.

Late workers:
- While a program that the name picked is running and no pid file names one, a new orphan with that name is a late worker. So is a rival that takes the name after losing without it, which includes a guess that the name overturned.
- One that lost with the name while it was beneath another is readmitted as a late worker if it's seen as an orphan with that name, then or in the program's settling time. It has its name back, but can't take over by it. If it was orphaned before the program ended, it pushes out no successor even if it descends from the program. Nor does its turn rule out an unnamed late worker.
- The name makes no late worker of debris. Here that includes whatever is seen beneath debris, and an orphan whose parent nobody saw, if it turned up within the settling time of the failure.
- A late worker is awaited after the older program, unless that failed and no signal was forwarded. Its own failure doesn't cut the wait short.
- It goes on counting even if the older one's successor outweighs it, and never pushes that successor out. Only a pid file, or an expected name that another has and it lacks, rules it out.
- If it hands over before its turn, what it leaves is weighed when the older one ends, as the successors of another program. Any of that which ends first, and isn't a helper, counts as a late worker. That includes an orphan whose parent nobody saw, if it turned up within the settling time of the handover.
- Any forwarded signal, even SIGWINCH, makes it awaited as one of a tie, in a stage whose `reason` is `signaled`, and it can then be a go-between. If it has handed over, all that it left gets the signal without being weighed, except for helpers.
- Each stays in the report, and in memory, until the wait is over.

Signals:
- All that can be caught are forwarded, except SIGCHLD, SIGTSTP, SIGXCPU, SIGPROF and SIGVTALRM. SIGPIPE, SIGURG, SIGTTIN, SIGTTOU, SIGXFSZ, SIGABRT and the faults can't be caught here.
- One that comes during a handover goes at once to the rest of a tie, and to the successor when that's picked. If several are handing over, a successor whose parent nobody saw is taken to follow the one that ended nearest to when it turned up.
- SIGTERM is repeated to each later successor. Once a program has been sent it, directly or through its group, only a hint makes its ending a handover.
- The launch shares the wrapper's process group, so that it can use the terminal. A signal to the whole group, such as Ctrl-C, can therefore reach the program twice, once directly and once through the wrapper. With `--group`, that goes for the rest of the launch in that group too.

With `--group`:
- The group is the one that the awaited process is in at the time. Helpers, supervisors, rivals and debris in it get the signal too, including a timeout's SIGTERM.
- All of the awaited processes that are due a signal get it first, and then the rest of their groups, from the top of the tree down.
- A signal that's passed on, kept or repeated for a later awaited process goes to that one's group too, to those that haven't had it. That can include a command that another has since started to clean up. If the later one has had it already, nothing is sent.
- If the group's signal kills any ancestor of a guessed program, that one's children take its place at once, whatever their group. They're listed beside the program, in a stage whose reason is `go_between`, but don't make it a tie, and their endings don't count. An ancestor above that one is still awaited as a supervisor.
- Otherwise, getting a signal through the group doesn't make a process awaited or its ending count. A late worker that has had one that way is awaited just when it would otherwise have been sent it.
- If a go-between's signal also reaches processes beneath it, and they end too soon to take its place, their orphans count as its children. That leaves out the orphans of a helper, or of one that a hint points to, and any that are awaited by then.
- A process that the signal kills just before the launcher isn't a candidate, if a job from beneath it takes a place.
- SIGKILL doesn't go to the group, and a signal that the system refuses isn't forwarded to that process again.

Go-betweens:
- Its children that aren't helpers take its place without a settling time, and so on down. They rank as it did in a tie, and each has a `replaces_pid` in the report. They get its signal and any that it was sent afterward, but not one that they've already had.
- A supervisor isn't one if a hint pointed to the program. Otherwise its children stand in as supervisors, so their status isn't used.
- One that catches the signal, and then dies of it all the same, is still a go-between. So is one that a signal to the whole group kills before the wrapper's copy is forwarded.
- If only its parent sees how it ends, it's taken to have died of a signal that it wasn't catching, ignoring or blocking when that was sent. This can't be told for a real-time signal. Its own status stays unknown, so that's the result unless a child fails.
- A process that's orphaned between the last look and its death counts as its child, unless it's known to come from elsewhere.

A cancelled launcher:
- A result that would be a success becomes its death, such as 143. A failure or an unknown stands, so a pid file that was never written gives 123.
- Its children take its place as a go-between's do, and are listed in the launcher's stage. The program gets the signal when it's picked, after the settling time. The children are weighed along with the rest, so a daemon that one of them outweighs isn't picked.
- The children, and those that take their places, stay awaited whatever a hint says. Their endings count as in a tie, where each child ranks by its own age.
- What one of them leaves by failing, or by obeying SIGTERM, is only a candidate if it outweighs that one.
- If a hint points to the launcher, no child takes its place, and a program that's picked beside it only gets the signal if that's SIGTERM.

Time limits, graces and leftovers:
- The limit counts across all handovers, and is judged by the first look after it. The launch has timed out if an awaited process is running then, or a running one becomes awaited afterward, unless it had already been sent SIGTERM. Settling or stopping leftovers may pass the limit. The report's `result` has the status `timed_out`.
- A grace starts when SIGTERM is really sent, so one that the system refuses starts none. A program that's then killed has failed, with 137 if its ending was seen. For a go-between or the launcher, that SIGKILL counts as a forwarded signal, but what's passed on is SIGTERM.
- Without `--stop-leftovers`, the wrapper doesn't stay to finish a grace. So a process that isn't awaited, as when a hint has unseated it or its SIGTERM came through the group, is only killed if its grace ends before the wait does.
- Leftovers get SIGTERM from the top of the tree down, unless they've been sent one. So do any that appear meanwhile, such as a command that one runs to clean up. They also get the signals that come meanwhile, but not one that was held for a successor that never came. None becomes a successor, and the report lists them under `stopped`.
- A SIGKILL or a leftover's SIGTERM that's refused is tried again at each look, and complained of once. Such a leftover is reported as left running, but such a program is still awaited, even past the limit.
- A leftover that /proc hides isn't stopped, waited for or reported.
- `--quiet` also leaves out the lines about a timeout, SIGKILL and leftovers.

The launch's surroundings:
- It gets the caller's streams, descriptors and variables, except for variables that begin with `STET_`. The work never dies with the wrapper.
- The pipe is descriptor 63, or another if the caller's are in the way. It's left out if it would cost one of those, as when 3 is a device.
- If standard error is full, the wrapper's lines are kept back, and it only waits for the reader once the work is over.
- If /proc hides one of the wrapper's children before the work is over, or the first or last report can't be saved, the wrapper exits with 125.
