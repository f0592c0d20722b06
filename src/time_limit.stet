// Cancels work that's still running when its time is up.
part of succession

// Call this after `deliveries`, which may make a late worker awaited. Returns whether the launch
// has just timed out, and so has a SIGTERM waiting to be sent.
pub fn Succession.enforce_deadline(edit self, now: Duration) -> Bool {
  claim result
    == (@rules.deadline is some(limit)
      and now >= limit
      and not old @relay.is_stopping
      and any id in @stage.awaited { @roster.is_running(id) })
  claim @has_timed_out == (old @has_timed_out or result)
  claim if result {
    @relay.held == old @relay.held + [SignalKind.term] and @relay.is_stopping
  } else {
    identical(self, old self)
  }

  deadline = @rules.deadline else return false
  if now < deadline or @relay.is_stopping or @incumbents().is_empty() { return false }
  @has_timed_out = true
  @receive(:term)
  true
}
