// Sends signals, and keeps the graces up to date with what the system did about each.
part of watch

spec fn was_overdue(pid: Int, start_ticks: Int) -> Bool {
  any Graces.overdue returned ids {
    ids.any(id => id.pid == pid and id.start_ticks == start_ticks)
  }
}

fn send_all(due: [Delivery], edit graces: Graces, edit errors: Outlet) {
  claim before ProcessControl.signal_exact(pid, start_ticks, _) {
    due.any(each => each.to.pid == pid and each.to.start_ticks == start_ticks)
  }

  // Each is sent once, in order, and one that can't be sent doesn't hold up the rest.
  claim ProcessControl.signal_exact.calls.size == due.size
  claim every at, call in ProcessControl.signal_exact.calls {
    call.args.pid == due[at].to.pid and call.args.what == due[at].kind
  }

  for delivery in due {
    if send(delivery, edit graces) is :refused(details) { errors.add("can't forward {details}") }
  }
}

// Returns those that were sent SIGKILL.
fn kill_overdue(
  roster: Roster,
  now: Duration,
  edit graces: Graces,
  edit errors: Outlet,
) -> List<Id> {
  overdue = graces.overdue(roster, now)
  for to in overdue {
    insist(Delivery { to, kind: :kill }, edit graces, edit errors)
  }

  overdue.filter(id => graces.killed.has(id))
}

// Sends a signal that's tried at each look until it gets through, so a refusal is only told once.
fn insist(delivery: Delivery, edit graces: Graces, edit errors: Outlet) {
  is_retry = graces.unreachable.has(delivery.to)
  if send(delivery, edit graces) is :refused(details) and not is_retry {
    errors.add("can't send {details}")
  }
}

type Attempt = sent | gone | refused(details: Text)

// The start time goes with the number, so that a stranger who has been given it isn't hit.
fn send(delivery: Delivery, edit graces: Graces) -> Attempt {
  claim before ProcessControl.signal_exact(pid, start_ticks, kind) {
    pid == delivery.to.pid and start_ticks == delivery.to.start_ticks and kind == delivery.kind
  }

  // A grace starts at a time that's read after SIGTERM has gone, and is never restarted.
  claim before procfs.time_since_boot() { ProcessControl.signal_exact returned :done }
  claim every id, start in old graces.began { graces.began.get(id) == start }
  claim every id, start in graces.began {
    (old graces.began).has(id)
      or (delivery == Delivery { to: id, kind: :term }
        and last procfs.time_since_boot returned time
        and time == start)
  }

  claim if delivery.kind is :term and ProcessControl.signal_exact returned :done {
    graces.began.has(delivery.to)
  }

  // A process is only out of reach if the system has refused to signal it.
  claim every id in graces.unreachable {
    (old graces.unreachable).has(id)
      or (id == delivery.to and ProcessControl.signal_exact returned :failed(_))
  }

  to = delivery.to
  match ProcessControl.signal_exact(to.pid, to.start_ticks, delivery.kind) {
    :done => {
      graces.note_sent(delivery, procfs.time_since_boot())
      :sent
    }
    :failed(:missing) => :gone
    :failed(cause) => {
      graces.note_refused(delivery)
      name = narrator.signal_name(delivery.kind.number)
      :refused("{name} to process {to.pid}: {cause}")
    }
  }
}
