// Keeping the panels painted, when they're slow, lose packets or restart.
import server/scenarios { becomes_true, checkpoint, close, kill, start, wait }
import ./fake_panels { FakePanels, Panels }
import ./rig { Tenths, dark, lights, send, small_wall, soon_shows, with_wall }

with scenarios, Panels = FakePanels.new()

test "a panel is painted at the start, and then only checked" {
  with_wall(small_wall, () => {
    wait(2500ms)
    expect Panels.packets(each(0, 1)).map(packet => packet.brushes.size) == [1, 0, 0]
  })
}

test "drawing behind someone else sends nothing to the panels" {
  with_wall(small_wall, () => {
    _ = send("sam", "name Sam\nrect 0 0 6 4 blue\nshow\n")
    _ = send("mere", "name Mere\nrect 0 0 3 3 red\nshow\n")
    expect Panels.packets(each(0, 1)).count(packet => packet.shows) == 2
  })
}

test "a packet is sent again until it's acknowledged" {
  with_wall(small_wall, () => {
    Panels.lose_replies(0, 2)
    wait(3s)
    [_, first, second, third, next] = Panels.packets(0)[..] else panic("expected five packets")
    expect first == second and second == third and next.builds_on == first.stamp
  })
}

test "a frame that's finished while a packet is unanswered is painted next" {
  with_wall(small_wall, () => {
    Panels.lose_replies(0, 2)
    _ = send("mere", "name Mere\ndot 0 0 red\nshow\n")
    _ = send("mere", "dot 0 0 blue\nshow\n")
    expect lights() == "r..... ...... ...... ......"
    expect soon_shows("b..... ...... ...... ......")
  })
}

test "the leader is told when a panel goes quiet, and it's repainted when it's back" {
  with_wall(small_wall, () => {
    since = checkpoint()
    Panels.switch(1, false)
    wait(20s)
    Panels.switch(1, true)
    wait(2s)
    expect Panels.packets(1).count(packet => packet.shows) == 1
    expect since.log_lines().count(line => line.contains("panel 2 isn't answering")) == 1
    expect since.was_logged("panel 2 is answering again") and not since.was_logged("panel 1")
  })
}

test "a panel that keeps going quiet gets the latest frame each time" {
  with_wall(small_wall, () => {
    for (color, letter) in [("red", "r"), ("blue", "b"), ("green", "g")] {
      Panels.switch(0, false)
      _ = send(color, "name Mere\ndot 0 0 {color}\nshow\n")
      wait(5s)
      Panels.switch(0, true)
      expect soon_shows("{letter}..... ...... ...... ......")
    }
  })
}

test "a dead panel doesn't hold up the other" {
  with_wall(small_wall, () => {
    Panels.switch(0, false)
    _ = send("mere", "name Mere\nrect 0 0 1 4 red\nshow\n")
    expect lights() == "...... ...... r..... r....."
  })
}

test "a restart is noticed and logged while frames keep coming for the other panel" {
  with_wall(small_wall, () => {
    since = checkpoint()
    _ = send("mere", "name Mere\ndot 0 0 red\nshow\n" + "line 0 3 5 3 blue\nshow\n".repeat(1000))
    Panels.switch(0, true)
    expect soon_shows("r..... ...... ...... bbbbbb")
    expect since.was_logged("panel 1 has lost its picture") and not since.was_logged("panel 2")
  })
}

test "a picture outlasts its program, and a panel's restart" {
  with_wall(small_wall, () => {
    _ = send("mere", "name Mere\ndot 5 3 green\nshow")
    close("mere")
    expect soon_shows("...... ...... ...... .....g")
    Panels.switch(1, true)
    expect lights() == dark and soon_shows("...... ...... ...... .....g")
  })
}

test "a worker that restarts wipes what the last one left" {
  with_wall(small_wall, () => {
    _ = send("mere", "name Mere\nrect 0 0 6 4 red\nshow\n")
    kill()
    start([])
    expect soon_shows(dark)
  })
}

test "a panel that refuses everything isn't sent repaints at full speed" {
  with_wall(small_wall, () => {
    Panels.refuse_all(0)
    wait(6s)
    expect 15 <= Panels.packets(0).size <= 25
  })
}

test "a panel that keeps moving to another address is found each time" {
  with_wall(small_wall, () => {
    Panels.slow_down(0, each(0s, 1s))
    for (color, letter) in [("red", "r"), ("blue", "b"), ("green", "g")] {
      wait(20s)
      Panels.move(0)
      _ = send(color, "name Mere\ndot 0 0 {color}\nshow\n")
      within_time = 10s + Panels.delay(0) * 60
      expect becomes_true(within_time, () => lights().starts_with(letter))
    }
  })
}

test "a panel that's slower than the timeout is painted, and isn't called quiet" {
  with_wall(small_wall, () => {
    since = checkpoint()
    Panels.slow_down(0, 600ms)
    _ = send("mere", "name Mere\ndot 0 0 red\nshow\n")
    wait(10s)
    expect lights() == "r..... ...... ...... ......" and not since.was_logged("panel 1")
  })
}

test "a panel that takes a second over each packet keeps getting new frames" {
  with_wall(small_wall, () => {
    Panels.slow_down(0, 1s)
    wait(30s)
    _ = send("mere", "name Mere\ndot 0 0 red\nshow\n")
    expect soon_shows("r..... ...... ...... ......")
  })
}

test "a panel of any speed catches up after a stall, and is then painted as fast as it can be" (
  pace: Tenths,
  stall: Tenths,
) {
  with_wall(small_wall, () => {
    delay = 100ms * pace
    Panels.slow_down(0, 200ms * stall)
    wait(1100ms)  // It has begun on a check by now, and what's sent meanwhile piles up.
    Panels.slow_down(0, delay)
    wait(15s + delay * 30)

    // A frame waits for one check at most. Nothing is lost, so nothing needs to be sent twice.
    since = checkpoint()
    earlier = Panels.packets(0).size
    _ = send("mere", "name Mere\ndot 0 0 red\nshow\n")
    wait(delay * 2)
    expect lights() == "r..... ...... ...... ......"
    wait(2s + delay * 3)
    stamps = Panels.packets(0)[earlier..].map(packet => packet.stamp)
    expect Set.of(stamps).size == stamps.size and not since.was_logged("panel 1")
  })
}

test "a panel that's quick again is soon resent a lost packet as quickly as before" {
  with_wall(small_wall, () => {
    Panels.slow_down(0, 2s)
    wait(30s)
    Panels.slow_down(0, 0s)
    wait(10s)
    Panels.lose_replies(0, 1)
    _ = send("mere", "name Mere\ndot 0 0 red\nshow\n")
    _ = send("mere", "dot 0 0 blue\nshow\n")
    expect lights() == "b..... ...... ...... ......"
  })
}

test "whatever fails, the panels end with the last frames" {
  with_wall(small_wall, () => {
    simulate(() => {
      _ = send("mere", "name Mere\nrect 0 0 6 4 red\nshow\n")
      Panels.switch(0, true)
      _ = send("sam", "name Sam\nrect 0 0 6 4 blue\nshow\nrect 0 0 6 4 white\n")
      wait(1s)
    })

    _ = send("mere again", "name Mere\nclear\nline 0 0 0 3 green\nshow\n")
    _ = send("sam again", "name Sam\nrect 0 0 6 3 erase\nline 0 3 5 3 blue\nshow\n")
    expect becomes_true(10s, () => lights() == "g..... g..... g..... bbbbbb")
  })
}
