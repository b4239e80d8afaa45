fn excused() -> ExitRule {
  var rule = ExitRule.new()
  if each(true, false) { rule.see_mistake() } else { rule.see_leader_news() }
  rule
}

test "a reset is an ordinary exit only after a mistake or the leader's news" {
  later = Clock.monotonic() + 1h
  var plain = ExitRule.new()
  plain.see_other_notice(is_already_reset: false)
  expect not plain.is_ordinary_exit() and not plain.is_ordinary_exit_while_too_fast(later)

  rule = excused()
  expect rule.is_ordinary_exit() and rule.is_ordinary_exit_while_too_fast(later)
}

test "an excuse runs out once a notice about speed would have caused the reset" {
  now = Clock.monotonic()
  var rule = excused()
  rule.see_speed_notice(now)
  expect rule.is_ordinary_exit_while_too_fast(now + 99ms)
  expect not rule.is_ordinary_exit_while_too_fast(now + 100ms)
}

test "a later notice renews an excuse, unless the connection was reset before it" {
  (now, is_already_reset) = (Clock.monotonic(), each(true, false))
  var rule = excused()
  rule.see_speed_notice(now)
  rule.see_other_notice(is_already_reset)
  expect rule.is_ordinary_exit_while_too_fast(now + 1h) == not is_already_reset
}
