// How long to wait for a panel before sending a packet again.
//
// A slow panel has to work through every copy that it's sent, so resending too soon makes it slower
// still. The timeout therefore moves toward twice the time that the panel takes.

// The timeout can grow to this many times the least.
const most_patience = 64

pub type Pace { pub readonly timeout: Duration, least: Duration, last_took: Duration = 0s }

pub fn Pace.new(least: Duration) -> Pace { Pace { timeout: least, least } }

// `took` is the time since the packet's first copy was sent.
pub fn Pace.see_answer(edit self, took: Duration) {
  @last_took = took

  // A later answer may only mean that the first copy was lost.
  if took <= @timeout { @adjust() }
}

// A second reply to a packet shows that the panel was slow, and that nothing was lost.
pub fn Pace.see_extra_reply(edit self) { @adjust() }

// Small steps keep one odd packet from changing much.
fn Pace.adjust(edit self) {
  lowest = max(@timeout / 2, @least)
  highest = min(@timeout * 2, @least * most_patience)
  @timeout = (@last_took * 2).clamp(lowest, highest)
}

test "a slow answer lengthens the timeout only once it's known that nothing was lost" {
  var pace = Pace.new(250ms)
  pace.see_answer(400ms)
  expect pace.timeout == 250ms
  pace.see_extra_reply()
  expect pace.timeout == 500ms
  pace.see_answer(400ms)
  expect pace.timeout == 800ms
}

test "the timeout stays between the least and 64 times that" {
  var pace = Pace.new(250ms)
  pace.see_answer(1h)
  for _ in 0..10 { pace.see_extra_reply() }
  expect pace.timeout == 16s
  for _ in 0..10 { pace.see_answer(0s) }
  expect pace.timeout == 250ms
}
