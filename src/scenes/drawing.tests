// What shapes, colours and slides put on the wall, and that each child gets their turn.
import tasks
import server/scenarios { wait, write_bytes }
import /src/model { Stroke }
import ./fake_panels { FakePanels, Panels }
import ./rig {
  Setup, Strokes, ask, club_wall, connect_and_send, dark, heard_so_far, last_words, lights, lit,
  lit_places, send, send_and_exit, slow_frame, small_wall, top_row, typed, with_leader, with_wall,
}

with scenarios, Panels = FakePanels.new()

// Sends lines that get no notice, and returns what's lit a second later.
fn lit_after(connection: Str, lines: Str) -> Text {
  expect send(connection, lines) == ""
  wait(800ms)
  lit_places()
}

test "frames appear across the panels when they're finished, and erasing reveals what's beneath" {
  with_wall(small_wall, () => {
    expect send("mere", "name mere\nrect 0 1 6 2 red\n") == ""
    expect lights() == dark
    expect send("mere", "show\n") == ""
    expect send("sam", "name Sam\r\nline 1 0 1 3 blue\r\nshow\r\nclear\r\n") == ""
    expect lights() == ".b.... rbrrrr rbrrrr .b...."
    expect send("sam", "show\n") == ""
    expect lights() == "...... rrrrrr rrrrrr ......"
  })
}

test "a shape is shared out among two rows of panels" {
  with_wall(Setup { ..club_wall, rows: 2, panel_width: 7, panel_height: 5 }, () => {
    said = last_words(connect_and_send("name Sam\nrect 6 4 2 2 red\ndot 14 0 red\nshow\n"))
    expect said == "Line 3 is off the edge of the wall. Try x from 0 to 13 and y from 0 to 9.\n"
    wait(100ms)
    expect lit() == "rrrr"
    for at, (x, y) in [(6, 4), (0, 4), (6, 0), (0, 0)] {
      expect Panels.color_at(at, x, y) == "ff0000"
    }
  })
}

test "colours have their names in te reo Māori, and black hides what's beneath" {
  colors = [
    ("karaka", "ff8000"),
    ("kowhai", "ffff00"),
    ("kikorangi", "0000ff"),
    ("kahurangi", "0000ff"),
    ("waiporoporo", "8000ff"),
    ("māwhero", "ff69b4"),
    ("parauri", "8b4513"),
    ("kiwikiwi", "808080"),
    ("gray", "808080"),
    ("pango", "000000"),
    ("mangu", "000000"),
  ]

  with_wall(club_wall, () => {
    _ = send("sam", "name Sam\nrect 0 0 11 1 white\nshow\n")
    expect top_row() == "w".repeat(11)
    dots = List.filled_by(colors.size, x => "dot {x} 0 {colors[x].0}\n")
    expect send("mere", "name Mere\n{dots.join("")}show\n") == ""
    for x, (_, code) in colors { expect Panels.color_at(0, x, 0) == code }
  })
}

test "children who draw at once end with the model's picture" (strokes: [Strokes; 3], lost: u8) {
  with_wall(small_wall, () => {
    Panels.lose_replies(0, lost % 3)
    names = ["Mere", "Tāne", "Sam"]
    sent: List<List<Stroke>> = strokes.map(own => own + [:show] + own.first_items(2))
    simulate(only: [], () => tasks.each_index(3, who => {
      _ = send(names[who], "name {names[who]}\n{typed(sent[who])}")
    }))

    wait(2s)
    expect lights() == model.expected(sent)
  })
}

test "a slide moves the whole drawing, either way" {
  with_wall(club_wall, () => {
    dots = "name Sam\ndot 0 0 red\ndot 1 0 green\ndot 2 0 blue\n"
    expect lit_after("sam", dots + "slide 1 0\nshow\n") == "1 0 r, 2 0 g, 3 0 b"
    expect lit_after("sam", "SLIDE -1 2\nshow\n") == "0 2 r, 1 2 g, 2 2 b"
  })
}

test "a slide is seen at the next show, crosses panels, and doesn't move later shapes" {
  with_wall(club_wall, () => {
    expect lit_after("sam", "name Sam\nrect 30 5 2 1 red\nshow\nslide 1 0\n") == "30 5 r, 31 5 r"
    expect lit_after("sam", "dot 0 0 blue\nshow\n") == "0 0 b, 31 5 r, 32 5 r"
  })
}

test "a slide moves only my layer, reveals what's beneath, and keeps black as a colour" {
  with_leader(club_wall, worker => {
    expect send("sam", "name Sam\nrect 0 0 4 1 red\nshow\n") == ""
    expect send("mere", "name Mere\ndot 0 0 black\ndot 1 0 green\nshow\n") == ""
    expect lit_after("mere", "slide 2 0\nshow\n") == "0 0 r, 1 0 r, 3 0 g"
    expect ask(worker, "who 0 0\nwho 2 0") == "ok: Sam\nok: Mere" and send("sam", "") == ""
  })
}

test "what's over the edge of the wall never slides back" {
  with_wall(club_wall, () => {
    expect lit_after("sam", "name Sam\nrect 62 0 4 1 red\nslide -2 0\nshow\n") == "60 0 r, 61 0 r"
    expect lit_after("sam", "slide 3 0\nslide -3 0\nshow\n") == "60 0 r"
    expect lit_after("sam", "slide 0 0\nshow\n") == "60 0 r"
    expect lit_after("sam", "slide 0 -1000000\nshow\n") == ""
  })
}

test "a slide with a mistake is skipped, and an unknown command's notice lists slide" {
  with_wall(club_wall, () => {
    mistakes = "slide 1\nslide 1 0 red\nslide 1.5 0\nslide 1000001 0\nscroll 1 0\n"
    said = send("sam", "name Sam\ndot 5 5 red\n{mistakes}show\n")
    notices = said.lines()
    expect notices.size == 5 and notices[4].ends_with("dot, line, rect, clear, show, slide.")
    for at, notice in notices { expect notice.starts_with("Oops, I skipped line {at + 3}.") }
    expect lit_after("sam", "") == "5 5 r"
  })
}

test "a slide that's never shown is dropped, and a new program can slide the last one's picture" {
  with_wall(club_wall, () => {
    expect last_words(connect_and_send("name Sam\ndot 5 5 red\nshow\n")) == ""
    said = last_words(connect_and_send("name Sam\nslide 1 0\n"))
    expect said == "Your last drawing didn't go on the wall. Next time, finish with: show\n"
    wait(1s)
    expect lit_places() == "5 5 r"
    expect lit_after("third", "name Sam\nslide 0 1\nshow\n") == "5 6 r"
  })
}

test "a new program doesn't wait for old frames that each clear, draw and slide" {
  with_wall(club_wall, () => {
    frames = List.filled_by(200, at => "clear\nrect 0 0 2 1 red\nslide {at % 50} 0\nshow\n")
    send_and_exit("name Mere\n{frames.join("")}slide 1 0\n")
    wait(500ms)
    expect lit_after("second", "name Mere\ndot 0 0 blue\nshow\n") == "0 0 b, 49 0 r, 50 0 r"
  })
}

test "an endless loop doesn't delay another child, and stops when its program is run again" {
  with_wall(small_wall, () => {
    _ = send("loop", "name Sam\n" + "clear\ndot 0 0 red\nshow\n".repeat(2000))
    _ = send("mere", "name Mere\ndot 5 3 green\nshow\n")
    expect lights() == "r..... ...... ...... .....g"

    _ = send("sam", "name Sam\nclear\nshow\n")
    expect lights() == "...... ...... ...... .....g"
    last_words = write_bytes("loop", "", 1s)
    expect last_words.bytes().contains("Another program has started")
  })
}

test "an endless loop of short programs doesn't take another child's turn" {
  with_wall(club_wall, () => {
    _ = tasks.all(
      () => {
        for _ in 0..2500 {
          send_and_exit("name Sam\nrect 0 0 64 32 red\nshow\n")
          _ = tasks.sleep(2ms)
        }
      },
      () => {
        mere = connect_and_send("name Mere\n")
        for x in 0..20 {
          expect Net.write(mere, "dot {x} 0 green\nshow\n") is :sent
          _ = tasks.sleep(200ms)
          expect top_row().starts_with("g".repeat(x + 1))
        }

        expect heard_so_far(mere) == ""
      },
    )

    wait(1s)
    _sam = connect_and_send("name Sam\nrect 0 0 64 32 blue\nshow\n")
    wait(21s)  // He has at most 1,000 lines waiting, and each takes a turn.
    expect top_row() == "g".repeat(20) + "b".repeat(44)
  })
}

test "--turn sets how fast each child draws" {
  with_wall(Setup { ..small_wall, options: "--turn 240" }, () => {
    started = Clock.monotonic()
    expect last_words(connect_and_send("name Mere\n{slow_frame(200)}")) == ""
    expect 400ms <= Clock.monotonic() - started <= 500ms
  })
}
