# Reviews

Bugs 1, 2, 3, 9, 10 and 11 have been fixed. The others are open.

## 2027-01-08, at 92b4acb
I read all of the code, and ran the built program on real processes: cancels with and without `--group`, ties that hand over, hints together, one wrapper inside another, stale and linked pid files, linked reports, bytes that aren't UTF-8, closed streams, huge times, and a program whose first thread exits. In 700 random launches with `--group` and random signals, none panicked, hung or gave a job more signals than were sent. Cancelling a group of 2,000 nested go-betweens took 1.5 s. I didn't try refused signals, a /proc that hides processes, `docker run -d`, Ctrl-C at a terminal, or the two races in README.md's limits on `--group`.

Below, `waitreal` is tmp/main, `sh` is dash, and the rules are NOTES.md's. `./job S C` runs for S seconds and exits with C, or with 7 a second after SIGTERM. `./server` is a copy, which listens, and exits with 0 after SIGTERM.

    #!/usr/bin/perl
    $|=1; use IO::Socket::INET;
    $s = IO::Socket::INET->new(Listen => 1, LocalAddr => "127.0.0.1") if $0 =~ /server/;
    $SIG{TERM} = sub { print "$0 got TERM\n"; sleep 1; exit($s ? 0 : 7) };
    sleep $ARGV[0]; exit $ARGV[1];

### Bugs, worst first
All but 5 happened on every run.

**1. A beaten rival that has the expected name displaces the real program, and gives a false success.**

    waitreal -p p -n job sh -c '(./job 1 5 & echo $! > p; wait; sleep 2) & ./job 4 0 &'

- Right: 123, as without `-n job`. The pid file's program failed unseen (rule 4), and nothing restarted it. A rival that lost by more than age doesn't become a successor.
- Got: 0, the rival's status. `-n server -n job sh -c '(./server 1 5; sleep 2) & ./job 4 0 &'` gives 0 too.

It also displaces a running successor:

    waitreal -p p -n job sh -c '(sleep 1; ./server 6 5 &) & echo $! > p; ./job 3 0 &'

- Right: 5 after 7.5 s, as without `-n job` (rules 1 and 6). The name didn't turn up later: the rival had it when it lost.
- Got: 0 after 3.6 s, with the server, which had been picked, left running.

**2. With `--group`, a cancel kills a supervisor, and its job runs on unsignalled.** Send SIGTERM after 2 s to:

    waitreal --group sh -c '(./server 9 0 & timeout 60 ./job 9 0; true) &'

- Right: the job gets SIGTERM and is awaited, as without `--group`. A supervisor can be a go-between (rule 7), and the ticket leaves who is awaited to today's rules.
- Got: 0 after 3.6 s, with `timeout` and the job left running. They're in a group of their own, and got no signal. A job that stays in the group gets the signal, but isn't awaited either.

**3. When two of a tie hand over together, one's successor is dropped, and its failure is lost.**

    waitreal -p p1 -p p2 sh -c '(sleep 1; ./server 2 0 &) & echo $! > p1; (sleep 1; ./job 6 5 &) & echo $! > p2'

- Right: 5, once the job ends. Each program left just one successor, and the waiting follows a handover (rules 3 and 6).
- Got: 0 after 3.6 s, with the job left running. It's the same without the pid files, where making the second sleep `sleep 2` does give 5.

**4. While others in a tie keep ending, a successor isn't picked, and a cancel doesn't reach it.** Send SIGTERM after 3 s to this, whose sleeps stand for workers that finish their items:

    waitreal sh -c '(sleep 1; ./job 5 0 &) & trap "" TERM; for t in $(seq 1 0.2 8); do sleep $t & done'

- Right: 7. The settling time was over at 1.5 s, so the job gets the signal at once (rules 6 and 10). It does with a single `sleep 8 &` in place of the loop.
- Got: 0. The job never got the signal, ran for three more seconds to its end, and was only picked after the last sleep. In such a tie, bug 3 also struck two handovers that were 4 s apart.

**5. `--report` can break a launcher that clears its output folder.**

    mkdir -p out; waitreal --report out/r.json sh -c 'rm -rf out && mkdir out && { ./job 0 0 & }'

- Right: the job starts, and gives 0, as in 100 of 100 runs without `--report`.
- Got: in 13 of 100, "rm: cannot remove 'out': Directory not empty", no job, and 123.

**6. With `--group`, a subshell's death hides its job's failure when the launcher is cancelled.** Send SIGTERM after 2 s to:

    waitreal --group sh -c '( (./job 9 0; true) & ); exec sleep 5'

- Right: 7, as without `--group`. README.md says that a go-between's job that exits with 7 gives 7.
- Got: 143, and a report that the subshell tied with its own job.

**7. A named program that ends quickly gives unknown, for a reason that's false.**

    waitreal -n job sh -c '(sleep 1; exec ./job 0 0) &'

- Right: 0, as with `./job 1 0`. The awaited process had the name, and its status was seen.
- Got: "job[…] ended: exit code 0", then "no process had the expected name", and 123.

### For the owner to decide
Each of these follows a rule or a limit in README.md or NOTES.md, and could hurt a user. I ran each.

- **A script that succeeds gives 143 if it tidies up its own child.** The dead child is taken for a failed successor: `sh -c '(sleep 20 & m=$!; ./job 1 0; kill $m) &'`. No hint to the script helps. A foreground script with `--name`, a progress loop and `trap "kill $!" EXIT` gives 143 too. This one matters most.
- **`--group` can turn a cancel into a success.** After SIGTERM, `sh -c 'trap "sleep 0.3; exit 1" TERM; sleep 9 & (trap "" TERM; sleep 4) & wait'` gives 143, but 0 with `--group`, since the launcher collects the killed worker.
- **With `--group`, a job beneath a killed subshell is lost if the script above traps the signal.** After SIGTERM, `--grace 1s sh -c '(trap "exit 0" TERM; (timeout 60 ./job 9 0; true); true) &'` stops the job and gives 7. With `--group` it gives 0, and the job runs on unsignalled.
- **A daemon that detaches early loses to the script that the pid file names.** `-p p sh -c '(setsid -f ./job 4 5; sleep 1) & echo $! > p'` gives 0 after 1.6 s, with the job running.
- **A stray process speaks for a foreground script.** `sh -c 'sleep 2 & ./job 1 5; exit $?'` gives 0. Without the sleep, such a script gives 123.
- **Work can overrun its limit during a settling time.** `--timeout 1s --settle 5s sh -c './job 4 0 &'` gives 0.
- **With `--group`, SIGHUP kills a helper.** A program that ignored it and wrote to `tee` then died of SIGPIPE (NOTES.md's open question).
- **With `--group`, a cancel can reach a trap's cleanup command,** if the trap also leaves an orphan while a cancelled launcher is settling.
- The limits that the owner has accepted behave as written, and each gave 0: an orphan that was never a candidate, SIGHUP under nohup, a suspended wrapper, and a grace that outlasts the wait.

## 2027-01-08, at f3ede6f
The code is the same, so the findings above stand. I read it all, and tried what that review didn't: signals that race with a handover, failures before the first choice, helpers and rivals that have children, process titles, a terminal, `2> >(tee log)`, and the caller's signal settings, descriptors and limits.

These worked: Ctrl-Z and `fg`, a launcher that reads the terminal, an upgrade that's rolled back through a pid file, and a chain of 10,000 handovers. So did refused signals and a hidden child, with the errors injected by strace. A tie of 3,000 and a timeout of 4,000 gave the right result within two seconds. A job with 35,000 named orphans took 43 MB, and kept one core busy while they came. I didn't try `docker run -d`, another user's processes, or the two races in the limits on `--group`.

`./job` and `./server` are as above. These are Perl scripts too:

    # chain: hands over every 5 ms
    for (1..1000) { select undef, undef, undef, 0.005; exit 0 if fork } exit 5;

    # big: starts a job, and is slow to exit since it has 2 GB to free
    use POSIX; $x = "x"; $x x= 2e9; sleep 2; system "./job 6 5 &"; open F, ">gone"; POSIX::_exit(0);

    # master S: starts a worker, and fails after S seconds
    use IO::Socket::INET; $s = IO::Socket::INET->new(Listen => 1, LocalAddr => "127.0.0.1");
    if (!fork) { sleep 3; exit 0 } sleep $ARGV[0]; exit 5;

    # worker: sets its title after a second
    sleep 1; $0 = "worker: idle"; sleep 3;

### Bugs, worst first
They're numbered on from those above. Each happened on every run, unless a count is given.

**8. A cancel that comes as the program exits is lost, and gives success while the successor runs.** Send SIGTERM 20 ms after the file `gone` appears:

    waitreal sh -c './big &'

- Right: the job gets SIGTERM and gives 7, as when the signal comes after 300 ms (rule 6). `big` doesn't catch SIGTERM and had already called exit, so it can't have obeyed.
- Got: 0, with the job left running and unsignalled. With `--group`, the job was killed as it started, and the result was still 0.

It needs no large program. SIGTERM after 1 to 2 s to `waitreal sh -c './chain &'` gave 0 with the chain left running in 47 of 50 runs, and in 4 of 10 on another try. The rest gave 143, which is right. With `--timeout 2s`, 7 of 10 gave 124 and left the chain running.

**9. A server that crashes before the first choice gives success, if another process listens.**

    waitreal sh -c './master 0 &'
    waitreal sh -c './server 0 5 & ./server 3 0 &'

- Right: 5 for each, as when the crash comes a second later (`./master 1`, `./server 1 5`), or with `./job` for both servers. The wrapper collected that status. The dead server only loses on README.md's point 4 because it's dead.
- Got: 0, and standard error doesn't mention the one that failed. In the first, the crashed master's own worker speaks for it, even with `-n master`.

A slow launcher widens the gap: `-n server sh -c 'setsid -f ./server 1 5; setsid -f ./server 4 0; sleep 2'` gives 0, and 5 without the sleep.

**10. A helper's child is taken for the program.** `./tunnel` is the shell script `./server 9 0; true`, and `./monitor` is `for i in $(seq 15); do sleep 1; done`.

    waitreal --helper tunnel sh -c './tunnel & ./job 2 5 &'

- Right: 5 after 2.5 s. The user said that the tunnel only runs beside the real program.
- Got: 123 after 9.6 s, when the tunnel ended. With `./job 8 5` and SIGTERM after 2 s, the tunnel's server got the signal, and the job was left running without it.

And when a launcher fails before it starts the job:

    waitreal --helper monitor sh -c './monitor & exit 1'

- Right: 123 at once, as with `tail -f`. NOTES.md says that helpers alone aren't a program.
- Got: it picked the monitor's `sleep`, and then awaited the monitor as a supervisor for all 15 s. A real monitor never ends.

**11. A rival that lost to a pid file becomes the successor, if its own start script was still running at the choice.**

    waitreal -p p sh -c './job 3 0 & echo $! > p; (./server 9 5 & sleep 1) &'

- Right: 0 after 3.6 s, as with `sleep 0.1`. NOTES.md says that a rival that lost by more than age doesn't become a successor by outliving the program.
- Got: the server's 5, after 9.6 s. A server that stays up would hold the wrapper for good.

**12. Three ordinary names are misread.**

- `-n worker sh -c './worker & sleep 2'` should give 0, as it does without the sleep. The program had the name for a second, before it set its title. It gave 123, "no process had the expected name". Put beside a `./server`, it lost the choice.
- `-n app.js sh -c 'node --env-file vars app.js &'` should give the script's 0, as it does with `--env-file=vars`. It gave 123, for the same false reason.
- `sh -c 'perl -e "\$0 = q(resize /pics/cat); sleep 3; exit 5" &'` should give 5, as it does with `dog`. The job was taken for the helper `cat`, and left running, with 123 after 0.6 s.

### For the owner to decide
Each of these follows today's rules, and could hurt a user. I ran each.

- **`--stop-leftovers` can destroy a job's output, and give 0.** `--stop-leftovers -n job sh -c '{ seq 2000000; exec ./job 1 0; } | sort -R > out &'` killed the sort half a second after the job ended, and left `out` empty. This one matters most.
- **Logging with bash's `2> >(tee log)` changes the result,** since the wrapper then has an earlier child. `sh -c 'ls /nowhere & ./job 2 0 &'` gives 2 without it, but gave 0 in 7 of 10 runs with it. `./job 1 5` gives 123 in place of 5. README.md doesn't warn of this.
- **A worker that fails while the launcher sleeps doesn't count,** even if it was seen with the name. `-n job sh -c './job 1 5 & ./job 4 0 & sleep 2'` gives 0, not unknown.
- **A named worker under `timeout` isn't awaited beside a bare one.** `-n job sh -c './job 2 0 & timeout 60 ./job 5 5 &'` gives 0, with the second still running.
- **A launcher that fails halfway gives 0.** `sh -c 'set -e; ./job 1 0 & false; ./job 1 0 &'` never starts its second job.
- **A child that ended long before, and was never collected, speaks for its parent.** `sh -c 'true & exec ./job 2 5'` gives 0. `-p p -n job sh -c '(false & exec ./job 3 0) & echo $! > p'` gives 1.
- **Ctrl-C doesn't stop a bash loop around waitreal,** which exits with 130 and doesn't die of SIGINT. Nor does it stop `sh -c './job 4 0 &'`, whose shell has the job ignore it. That gives 0 when the job ends.
- **A wrong command line leaves the last run's report,** with its success. `--report r.json --timeout 30 false` gives 125 and doesn't touch r.json.
- **A suspended job gets no chance to clean up.** A timeout's SIGTERM comes without the SIGCONT that `timeout` adds, so the job is killed when its grace ends.
