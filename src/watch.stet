// The loop that keeps the wrapper in the foreground until the real program has ended.
part leftovers
part sending

import io
import sockets
import unix
import ./ending { Outcome }
import ./family { Family }
import ./grace { Graces }
import ./launch { Launch }
import ./names { Names }
import ./narrator { Narrator }
import ./observer { Observer }
import ./outlet { Outlet }
import ./pid_source { PidSource }
import ./process { Id }
import ./procfs
import ./relay { Delivery }
import ./report
import ./roster { Roster }
import ./succession { Rules, Succession, Survey }
import ./sweep { Sweep }

// SIGCHLD says when one of the wrapper's children ends. Everything else has to be looked for.
const unsettled_pause = 50ms
const steady_pause = 250ms

// On a crowded machine the steady pause grows to this many times the length of a survey.
const rest_ratio = 50

// A survey can seem to take hours, if the wrapper or the machine is suspended in the middle of it.
const longest_pause = 5s

pub data Wishes {
  pid_sources: List<PidSource>,
  names: Names,
  settle: Duration,
  timeout: Duration?,
  grace: Duration?,
  signals_groups: Bool,
  stops_leftovers: Bool,
  is_quiet: Bool,
  report_file: Path?,
}

// What lasts from the wait for the work into the wait for its leftovers.
type Watch {
  wishes: Wishes,
  launched: Launch,
  observer: Observer,
  graces: Graces,
  narrator: Narrator = Narrator.new(),
}

pub fn follow(
  take launched: Launch,
  wishes: Wishes,
  signals: sockets.SignalQueue,
  edit errors: Outlet,
) -> Outcome {
  // No signal goes to a process that wasn't traced to the launch.
  claim before ProcessControl.signal_exact(pid, start_ticks, _) {
    any Family.trace returned kin {
      kin.any(each => each.stat.id.pid == pid and each.stat.id.start_ticks == start_ticks)
    }
  }

  claim never uses ProcessControl except [ProcessControl.signal_exact]

  // A survey is only judged once every signal that may have killed someone in it has been read.
  claim before Succession.advance(_, _) {
    after Observer.survey returned _ { sockets.SignalQueue.next returned none }
  }

  // All that the succession decides to send is sent.
  claim after Succession.deliveries returned due { send_all(due, _, _) called }

  // The wait only ends as the succession says.
  claim if succeeds {
    last Succession.advance returned some(how) and (result is :timed_out or result == :ended(how))
  }

  // It times out just if the limit was found to have passed, however the work then ends.
  claim if succeeds {
    (result is :timed_out) == (Succession.enforce_deadline returned true)
  }

  // SIGKILL only goes to a process whose grace was over at the last look, and only `send` starts
  // a grace or gives up on a process.
  claim before ProcessControl.signal_exact(pid, start_ticks, kind) {
    kind is not :kill or was_overdue(pid, start_ticks)
  }

  claim before Graces.overdue(clocks, _, now) {
    clocks.length == wishes.grace and last Observer.survey returned look and look.now == now
  }

  claim never uses Graces.note_sent except [send]
  claim never uses Graces.note_refused except [send]

  // If leftovers are to be stopped, no result is told, saved or returned until they have been.
  claim before narrator.closing(_, _, _) {
    not wishes.stops_leftovers or Watch.stop_leftovers returned _
  }

  claim before report.render(_, known, _) {
    known is none or not wishes.stops_leftovers or Watch.stop_leftovers returned _
  }

  claim if succeeds and wishes.stops_leftovers { Watch.stop_leftovers returned _ }

  rules = Rules {
    settle: wishes.settle,
    sees_every_orphan: launched.is_only_child,
    expects_name: not wishes.names.expected.is_empty(),
    pid_file_names: wishes.pid_sources.map(source => source.name),
    deadline: wishes.timeout.map(limit => launched.began + limit),
    signals_groups: wishes.signals_groups,
  }

  var succession = Succession.new(rules, launched.id)
  observer = Observer.new(launched, wishes.names, wishes.pid_sources)
  var watch = Watch { wishes, launched, observer, graces: Graces.new(wishes.grace) }
  var is_unsettled = false
  loop {
    invariant every id, _ in succession.roster.members { was_traced(id) }
    invariant succession.has_timed_out == (Succession.enforce_deadline returned true)

    survey = watch.observer.survey(edit watch.launched, is_choosing: is_unsettled)

    // A signal to the whole group may have come during the survey, and killed a go-between.
    was_interrupted = receive(signals, edit succession, patience: 0s)
    conclusion = succession.advance(survey)
    prove every id, _ in succession.roster.members { was_traced(id) }
    killed = if conclusion is none {
      signal_work(edit succession, survey.now, edit watch.graces, edit errors)
    } else {
      []
    }

    has_just_timed_out = succession.enforce_deadline(survey.now)

    is_unsettled = succession.is_unsettled()
    news = watch.narrator.news(succession) + narrator.kills(succession.roster.get_all(killed))
    watch.tell(news, edit errors)
    if conclusion is some(how) {
      outcome = succession.outcome(how)
      cleanup = if wishes.stops_leftovers {
        watch.stop_leftovers(succession, signals, edit errors)
      } else {
        none
      }

      latest = cleanup?.roster else succession.roster
      watch.tell(narrator.closing(succession, latest, outcome), edit errors)
      watch.save_report(succession, outcome, cleanup)
      return outcome
    }

    if not news.is_empty() { watch.save_progress(succession, none, edit errors) }

    // It may have been SIGCHLD, for an ending that the survey was too early to see.
    if was_interrupted or has_just_timed_out { continue }
    grace_end = watch.graces.next_end(succession.roster, survey.now)
    alarms = [rules.deadline, grace_end].filter_map(time => time)
    alarm = alarms.filter(time => time > survey.now).min()
    _ = receive(signals, edit succession, pause(is_unsettled, survey.now, alarm))
  }
}

spec fn was_traced(id: Id) -> Bool {
  any Family.trace returned kin { kin.any(each => each.stat.id == id) }
}

// Returns whether any signal came.
fn receive(signals: sockets.SignalQueue, edit succession: Succession, patience: Duration) -> Bool {
  kinds = next_signals(signals, patience)
  for kind in kinds { succession.receive(kind) }
  not kinds.is_empty()
}

// Waits for a signal, and takes any others that are queued behind it.
fn next_signals(signals: sockets.SignalQueue, patience: Duration) -> List<unix.SignalKind> {
  var kinds: List<unix.SignalKind> = [signals.next(patience) else return []]
  while signals.next(0s) is some(kind) { kinds.push(kind) }
  kinds
}

// Sends all that's due after a survey, and returns those that were sent SIGKILL.
fn signal_work(
  edit succession: Succession,
  now: Duration,
  edit graces: Graces,
  edit errors: Outlet,
) -> List<Id> {
  proved require succession.is_up_to_date()

  send_all(succession.deliveries(now), edit graces, edit errors)
  killed = kill_overdue(succession.roster, now, edit graces, edit errors)
  succession.note_killed(killed, now)
  killed
}

// How long to rest after the survey at `last_look`. The next one comes no later than `alarm`.
fn pause(is_unsettled: Bool, last_look: Duration, alarm: Duration?) -> Duration {
  now = procfs.time_since_boot()
  usual = if is_unsettled {
    unsettled_pause
  } else {
    ((now - last_look) * rest_ratio).clamp(steady_pause, longest_pause)
  }

  if alarm is some(time) { (time - now).clamp(0s, usual) } else { usual }
}

// A full disk is no reason to stop waiting. It's only a failure if the last save meets it.
fn Watch.save_progress(self, succession: Succession, cleanup: read Sweep?, edit errors: Outlet) {
  @save_report(succession, none, cleanup) catch e { errors.add("{e}") }
}

fn Watch.save_report(self, succession: Succession, outcome: Outcome?, cleanup: read Sweep?) {
  if @wishes.report_file is some(path) {
    io.save(path, report.render(succession, outcome, cleanup))
  }
}

fn Watch.tell(self, news: [Text], edit errors: Outlet) {
  if not @wishes.is_quiet {
    for item in news { errors.add(item) }
  }

  errors.write_some()
}
