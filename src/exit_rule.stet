// Decides whether a program whose connection was reset has just exited, or has broken off.
//
// One that has broken off leaves at once, which can drop a runaway's backlog (see backlog.stet).
// That's how Ctrl-C stops a long loop. But an ordinary exit also ends in a reset, if the program
// left a notice unread or is sent one later, and neither a mistake nor the leader may cost a child
// their picture. So:
// - A reset is an ordinary exit if the program has made a mistake, or has been told that it's
//   hidden or put back. Otherwise it has broken off.
// - Even then, a program that's too fast has broken off if its latest notice said so, since that
//   notice would have caused the reset anyway.

// How long the reset may take to come back, when a notice is sent to a program that has exited.
const time_to_reset = 100ms

type LatestNotice = too_fast(sent_at: MonotonicTime) | other

pub type ExitRule { has_excuse: Bool = false, latest_notice: LatestNotice = :other }

pub fn ExitRule.new() -> ExitRule { ExitRule {} }

pub fn ExitRule.see_mistake(edit self) { @has_excuse = true }

pub fn ExitRule.see_leader_news(edit self) { @has_excuse = true }

pub fn ExitRule.see_speed_notice(edit self, now: MonotonicTime) { @latest_notice = :too_fast(now) }

// A notice can't be the cause of a reset that came before it.
pub fn ExitRule.see_other_notice(edit self, is_already_reset: Bool) {
  if not is_already_reset { @latest_notice = :other }
}

// For a reset that's found once all of the program's lines have been read.
pub fn ExitRule.is_ordinary_exit(self) -> Bool { @has_excuse }

// For a reset that's found while the program is too fast, whether or not it has been read to its
// end.
pub fn ExitRule.is_ordinary_exit_while_too_fast(self, now: MonotonicTime) -> Bool {
  @has_excuse and match @latest_notice {
    :too_fast(sent_at) => now < sent_at + time_to_reset
    :other => true
  }
}
