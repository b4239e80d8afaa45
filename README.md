# Shared Light Wall

Children's programs draw dots, lines and rectangles on one wall of coloured lights. This worker
gives each child a layer and an equal turn, works out what's visible, and sends each slow panel
just the changes. It resends what's lost, repaints panels that restart, and tells children kindly
about mistakes and loops that are too fast.

## Try it without panels

    stet build -o tmp/light-wall

Then run each of these in a terminal of its own. The first shows the wall.

    tmp/light-wall pretend --port 7001 --port 7002
    tmp/light-wall run --listen 127.0.0.1:7000 --panel 127.0.0.1:7001 --panel 127.0.0.1:7002 Mere Tāne
    python3 examples/maunga.py Mere
    python3 examples/bounce.py Tāne

At the club, use `--listen 0.0.0.0:7000` and the real panels' addresses, in reading order. The names
are the children who may draw, from the back layer to the front. There are no passwords, so keep it
on the club's own network. `run --help` lists the options for the wall's shape and speed.

## Drawing
A program connects by TCP and sends lines of text. examples/wall.py does that for Python.

| Line | What it does |
|-|-|
| `name Mere` | Says who you are. Send it first. |
| `dot X Y COLOUR` | One light. `0 0` is the top left. |
| `line X1 Y1 X2 Y2 COLOUR` | A line, with both of its ends. |
| `rect X Y WIDTH HEIGHT COLOUR` | A filled rectangle. |
| `clear` | Erases your whole layer. |
| `show` | Finishes your frame and puts it on the wall. The next frame starts as a copy of it. |

A colour is red, orange, yellow, green, blue, purple, pink, brown, grey, white or black, the same in
te reo Māori (whero, kōwhai, kākāriki and so on), or a code such as `#ff8000`. The colour `erase`
lets the layers beneath show through. Shapes may hang off the wall.

The wall answers only when it has a notice for you:

    Oops, I skipped line 3. I need a whole number like 7, but I got "1.5".
    Whoa, you're drawing faster than the wall can keep up! Try a short sleep in your loop.

To be sure that a long drawing all arrives, close only your sending side, and read until the wall
hangs up, as examples/wall.py does.

## Turns
Every 20 ms each child gets a turn of the same number of pixels, by default as many as the wall has.
A shape costs the lights that it touches, `show` costs the rectangle around what changed, and every
line costs at least 8. A child saves up over several turns for something bigger than one. A program
that gets 1,024 lines ahead has to wait.

Hidden work is skipped: shapes that a rectangle or `clear` soon covers in the same frame, whatever
is off the wall or behind another layer, and frames that a slow panel has no time for.

## What a panel has to do
A panel has a hidden picture, and an 8-byte *stamp* that is all zeros at power-on. The worker sends
UDP packets of up to 512 bytes, and waits for each one's answer before it sends the next.

    packet   'D' or 'S', the stamp it builds on (8 bytes), its own stamp (8), any number of brushes
    brush    0, x, y, width, height, red, green, blue       fills a rectangle
             n, x, y, then n times red, green, blue         sets n lights in a row (1 to 64)
    answer   'A', the packet's stamp (8), the panel's stamp (8)

If a packet builds on the panel's stamp, the panel draws the brushes on its hidden picture and takes
the packet's stamp. After an `S` it also copies that picture to its lights. It answers every packet,
drawn or not. An idle panel gets an empty packet each second, which is how a restart is noticed.

## What's proved and what's tested
Proved, for all inputs:
- Drawing, or dropping a draft, never changes a layer's finished frame, and `show` makes it exactly
  the draft.
- The picture that's worked out for a panel is the finished frames stacked in order, with the
  layers beneath showing wherever one is erased.
- The brushes that are chosen turn a panel's last picture into the new one, and a repaint does so
  from any picture. Splitting them into packet-sized batches loses none and keeps their order.
- In a round, each child gets exactly as far as they would alone, and is never charged more than
  their turns have been worth. Queuing one child's line changes nothing of another's.
- A shape is skipped as hidden only if a rectangle covers its bounds before the next `show`.

Only tested: the code that joins those pieces, which lights a shape touches and what it costs, the
packets' bytes and compactness, the notices, and all that involves the network or time. That
includes the main promise, that the panels end up right and show only whole frames despite lost,
repeated and late packets and restarts. It's tried against a simple model, in simulations, and on
real sockets in test/club_night.py, which also runs 30 endless loops at once. Indexes and arithmetic
that aren't proved safe are checked at run time.
