// The loop that stops what's still running once the work is over.
part of watch

// Carries on from the look at which the work was over, until all that can be stopped have gone.
fn Watch.stop_leftovers(
  edit self,
  succession: Succession,
  signals: sockets.SignalQueue,
  edit errors: Outlet,
) -> Sweep {
  claim before ProcessControl.signal_exact(pid, start_ticks, kind) {
    (kind is not :kill or was_overdue(pid, start_ticks))
      and any Family.trace returned kin {
        kin.any(each => each.stat.id.pid == pid and each.stat.id.start_ticks == start_ticks)
      }
  }

  // It only ends if all that the last look shows running are out of reach.
  claim if succeeds {
    last Observer.survey returned look and every at, each in look.members {
      not sweep.is_seen_running(look.members, at) or @graces.unreachable.has(each.id)
    }
  }

  var cleanup = Sweep.new(succession.roster), patience = 0s
  loop {
    received = next_signals(signals, patience)

    // The look that may be the last searches every stranger again.
    survey = @observer.survey(edit @launched, is_choosing: cleanup.is_clear(), is_work_over: true)
    killed = signal_leftovers(edit cleanup, survey, received, edit @graces, edit errors)
    news = @narrator.sweep_news(cleanup) + narrator.kills(cleanup.roster.get_all(killed))
    @tell(news, edit errors)
    if cleanup.is_over() { return cleanup }
    if not news.is_empty() { @save_progress(succession, cleanup, edit errors) }

    alarm = @graces.next_end(cleanup.roster, survey.now)
    patience = if cleanup.is_clear() {
      0s
    } else {
      pause(is_unsettled: false, last_look: survey.now, alarm: alarm)
    }
  }
}

// Sends all that's due after a survey, and returns those that were sent SIGKILL.
fn signal_leftovers(
  edit cleanup: Sweep,
  survey: Survey,
  received: [unix.SignalKind],
  edit graces: Graces,
  edit errors: Outlet,
) -> List<Id> {
  claim before ProcessControl.signal_exact(pid, start_ticks, kind) {
    (kind is not :kill or was_overdue(pid, start_ticks))
      and survey.members.any(each => each.id.pid == pid and each.id.start_ticks == start_ticks)
  }

  claim every at, each in survey.members {
    if cleanup.is_clear() and sweep.is_seen_running(survey.members, at) {
      graces.unreachable.has(each.id)
    }
  }

  cleanup.take_in(survey.now, survey.members)
  send_all(cleanup.deliveries(received), edit graces, edit errors)
  for to in cleanup.leftovers() {
    if not graces.began.has(to) {
      insist(Delivery { to, kind: :term }, edit graces, edit errors)
    }
  }

  killed = kill_overdue(cleanup.roster, survey.now, edit graces, edit errors)
  cleanup.take_stock(graces)
  killed
}
