import ./sketch { picture_of, sketch }

// The proofs are about calls that return, so this shows that they do.
test "a panel settles after a restart, a late packet and a made-up reply" {
  var delivery = Delivery.new(7, Panel.new(3, 1))
  delivery.aim_at(picture_of("rgb"))
  late = copy delivery.link.unanswered[0]
  delivery.settle(picture_of("rg."))
  expect sketch(delivery.panel.lights) == "rg."

  delivery.upset(Panel.new(3, 1))
  _ = delivery.receive(late)
  expect sketch(delivery.panel.lights) == "rgb"

  delivery.check()
  check = delivery.link.unanswered[0].stamp
  delivery.hear(Reply { answers: check, panel_stamp: each(check, 0, 7, check + 1) })
  delivery.settle(picture_of("rg."))
  expect sketch(delivery.panel.lights) == "rg."
}
