# Shared Light Wall

Children's programs draw dots, lines and rectangles on one wall of coloured lights. This worker
gives each child a layer and an equal turn, works out what's visible, and sends each slow panel
just the changes. It resends what's lost, repaints panels that restart, and tells children kindly
about mistakes and loops that are too fast.

## Try it without panels

    stet build -o tmp/light-wall

Then run each of these in a terminal of its own. The first shows the wall.

    tmp/light-wall pretend --port 7001 --port 7002
    tmp/light-wall run --listen 127.0.0.1:7000 --panel 127.0.0.1:7001 --panel 127.0.0.1:7002 Mere Tāne
    python3 examples/maunga.py Mere
    python3 examples/bounce.py Tāne

At the club, use `--listen 0.0.0.0:7000` and the real panels' addresses, in reading order. The names
are the children who may draw, from the back layer to the front. There are no passwords, so keep it
on the club's own network. `run --help` lists the options for the wall's shape and speed.

Turns share out the drawing, but not a panel's time. A noisy picture, with many lights changing to
different colours, takes many packets, and slows everyone's updates on that panel. The pictures
don't outlast the worker, so the wall starts dark each time.

## Leading the wall
Add `--controls` to `run`, and type commands in the worker's terminal, one to a line. Without that
option, its input is never read. If the input ends, the wall carries on.

| Command | What it does |
|-|-|
| `list` | Gives the children from back to front, marked `(hidden)` or `(spotlight)`. |
| `who X Y` | Gives the child whose colour is on top at that light, or `nobody`. Black is a colour. |
| `add NAME` | Adds a child at the front, with an empty layer and an equal turn. |
| `front NAME`, `back NAME` | Moves that layer. The others keep their order. |
| `hide NAME`, `unhide NAME` | Leaves that layer out of the picture, or puts it back in its place. |
| `spotlight NAME` | Shows that layer alone, in place of any earlier spotlight. |
| `together` | Ends the spotlight. Hidden layers stay hidden. |
| `wipe NAME` | Throws away all of that child's drawing, for good. |

NAME is the rest of the line, in any capitals, but with its macrons. A name that has a control
character, such as an arrow key sends, is refused here and on the command line. Each command gets one
line in answer. `ok` means that it's done, or was so already, and `sorry` that nothing has changed.
Here a leader finds out whose picture is at 10 5, takes it down, and lets a latecomer in.

    who 10 5
    ok: Tāne
    hide Tane
    sorry: I don't know anyone called "Tane". To see the names, type: list
    hide tāne
    ok
    add Te Aroha
    ok
    list
    ok: Mere, Tāne (hidden), Te Aroha

**Hiding can be undone.** A child who is hidden, or outside the spotlight, keeps their turns and can
go on drawing. Their program is told when they're hidden and when they're put back, and so is one
that starts while they're hidden. A hidden child can't have the spotlight, and hiding the child who
has it ends it.

**Wiping can't be.** It empties the child's layer, drops all of their waiting lines, and tells their
program and hangs up on it. They keep their place, stay hidden or in the spotlight, and can start
again at once. If they keep sending the same picture, hide them instead.

A panel finishes an update once that has first been sent. So one that's slow or out of reach may
show one more old picture before it catches up, even a picture that has since been hidden or wiped.

## Drawing
A program connects by TCP and sends lines of text. examples/wall.py does that for Python.

| Line | What it does |
|-|-|
| `name Mere` | Says who you are. Send it first. |
| `dot X Y COLOUR` | One light. `0 0` is the top left. |
| `line X1 Y1 X2 Y2 COLOUR` | A line, with both of its ends. |
| `rect X Y WIDTH HEIGHT COLOUR` | A filled rectangle. |
| `clear` | Erases your whole layer. |
| `slide DX DY` | Moves all that you've drawn so far DX lights right and DY lights down. |
| `show` | Finishes your frame and puts it on the wall. The next frame starts as a copy of it. |

A colour is red, orange, yellow, green, blue, purple, pink, brown, grey, white or black, the same in
te reo Māori (whero, kōwhai, kākāriki and so on), or a code such as `#ff8000`. The colour `erase`
lets the layers beneath show through, but black hides them like any other colour. A light that nobody
has drawn on is dark. Shapes may hang off the wall. When your program ends, its finished frame stays
on the wall, and an unfinished one is dropped.

To move your picture, slide it. `slide 1 0` goes one light to the right, and negative numbers go left
and up. Like any drawing, it's seen at the next `show`, and shapes that come after it go where their
own numbers say. A light that nothing slides onto is erased. Whatever is over the edge of the wall
is gone, and sliding back doesn't return it. examples/waka.py draws a waka once, and sails it across:

    python3 examples/waka.py Tāne

The wall answers only when it has a notice for you:

    Oops, I skipped line 3. I need a whole number like 7, but I got "1.5".
    Whoa, you're drawing faster than the wall can keep up! Try a short sleep in your loop.

If you draw, and haven't sent `show` five seconds later, you're reminded:

    Nobody can see your new drawing yet. When it's ready, send: show

If the wall is too far behind to read your lines just then, it can't know whether a `show` is among
them, so it says this instead:

    I'm still working through your drawing. It goes on the wall when I reach your show.

If it then reads all that you've sent, and that drawing still has no `show`, the reminder follows.

### The 1,000-line rule
If your program sends 1,000 lines or fewer, it's *short*. Count every line: your name, blank lines
and mistakes too. A short program can just send its picture and stop, and the wall will draw
everything up to its last `show`. That's so even if you were told that you're too fast, or you press
Ctrl-C, or you start another program. Whatever comes after the last `show` is thrown away.

When you start a new program, your old one skips to the last picture that it finished, and the new
one draws on top of that.

There are three limits.
- **A longer program** can lose the lines that haven't been drawn yet, when it stops or you start
  another. That's how you get rid of a loop that has run away.
- **If you have more than 1,000 lines waiting,** from all of your programs together, then starting
  or stopping a program can throw them all away. So let the wall catch up between big drawings. Once
  a program has been replaced, only the drawing in its finished frames counts, and its last `show`.
- **A line has to reach the wall.** Your computer may throw away lines that it hasn't sent yet, if
  your program stops without reading its notices. That includes being told that you're hidden.

A notice about a mistake never costs you a line that has reached the wall, even if you don't read it.
Your last line needs no newline, so long as your program then ends.

To be sure that all of a drawing arrives, however long it is, close only your sending side, and read
until the wall hangs up, as examples/wall.py does.

## Turns
Every 20 ms each child gets a turn of the same number of pixels, by default as many as the wall has.
A shape costs the lights that it touches, though a slanted line that leaves the wall may also pay
for some that it misses. `show` costs the rectangle around what changed. Every slide, even
`slide 0 0`, costs the whole wall, as `clear` does, and so does the `show` after it. Every line of
text costs at least 8. A child saves up over several turns for something bigger than one. A longer
program has to wait while its child has 1,024 lines queued.

Hidden work is skipped: shapes that a rectangle or `clear` soon covers in the same frame, whatever
is off the wall or behind another layer, and frames that a slow panel has no time for. A program
that's been replaced goes straight to the last frame that it finished, so a shape of its own that's
soon covered is skipped even with a `show` in between. The rest is paid for in that child's turns.
A slide, or a shape that it moves, is skipped only if the whole wall is soon covered.

## What a panel has to do
A panel has a hidden picture, and an 8-byte *stamp* that is all zeros at power-on. The worker sends
UDP packets of up to 512 bytes, and waits for each one's answer before it sends the next.

    packet   'D' or 'S', the stamp it builds on (8 bytes), its own stamp (8), any number of brushes
    brush    0, x, y, width, height, red, green, blue       fills a rectangle
             n, x, y, then n times red, green, blue         sets n lights in a row (1 to 64)
    answer   'A', the packet's stamp (8), the panel's stamp (8)

If a packet builds on the panel's stamp, the panel draws the brushes on its hidden picture and takes
the packet's stamp. After an `S` it also copies that picture to its lights. It answers every packet,
drawn or not, unless a brush doesn't fit on it. An idle panel gets an empty packet each second,
which is how a restart is noticed.

## What's proved and what's tested
The rules below are proved for every input, as long as the code doesn't panic or hang. They start
from lines and commands that have been read and understood. A child's *draft* is their unfinished
frame, and their *queue* is their lines that are waiting for a turn.

**Drawing** (shape.stet, layer.stet, wall.stet, coach.stet)
- A shape colours or erases its own lights in the draft, and no others. A line has the nearest
  light at each step, has both of its ends, and is the same drawn from either. `clear` reaches every
  light, on a wall of up to a million each way.
- A shape counts as off the wall just when none of its lights is on it.
- A slide moves every light of the draft by the same amount, and changes no colour. A light that
  nothing slides onto is erased, so nothing comes in from over the edge. A slide of up to a million
  lights each way is never a mistake.
- Drawing, sliding or dropping a draft never changes the finished frame. `show` makes the finished
  frame exactly the draft.
- The picture that's worked out for a panel is the finished frames that are in sight, stacked in the
  leader's order. Where a child has erased, it's what it would be without them. Each light of the
  wall is on just one panel.

**A child's lines** (child.stet, replay.stet)
- Queued lines are drawn in order, and skipping hidden work never changes the finished frame.
- Nothing after a `show` is seen before the next one, and a mistake changes no light.
- A child never spends more pixels than their turns have given them, and loses none while they have
  lines waiting. A turn stops early only at a line that they can't yet pay for.
- If no more lines come, the queue empties. That takes at most a whole wall's worth of pixels for
  each line, or 8 on a tiny wall.

**Short programs** (child.stet, replay.stet, club.stet, member.stet)
- A short program's lines are kept when it stops or is replaced, however fast it was, unless the
  child has over 1,000 waiting or is wiped. Of a replaced program, that counts only the drawing in its
  finished frames and one `show`. That's proved when the child's other programs are short too. That
  its lines are kept when it takes over from a longer one is only tested.
- Stopping or replacing a longer program never drops an earlier one's queued lines, unless over
  1,000 are waiting.
- If a program's lines are kept and nothing replaces it, all of its frames play. If it's replaced,
  only its last one does, and that's the picture that drawing them all would have given.
- Nothing that a program left unfinished gets into the next program's frame.
- A child's programs are drawn in the order that they joined, and their lines never mix. A new
  program's lines are held only until the earlier ones have left, and those can't add any later.
- Earlier programs never leave more than 1,000 lines in the queue.
- A program never counts as too fast while its lines wait behind an earlier program's.

**Other children** (club.stet)
- When a program joins, sends a line or leaves, nothing of another child's changes: not their layer,
  queue, saved pixels, programs or notices.
- In each round of turns, every child gets exactly as far as they would alone. That's counted in
  pixels, and not in the computer's time.

**The leader** (leader.stet, stage.stet, club.stet, wall.stet)
- No command changes a child's layer, queue, saved pixels or programs, except a wipe of that child.
  None changes the size of a turn. So a child who is out of sight draws just as fast.
- `front`, `back`, `spotlight` and `together` do what the table above says, and nothing else. `hide`
  and `unhide` move no layer, and hide or put back nobody else. That they hide the named child and
  put them back, every time, is only tested.
- Every child has just one place, and one who is added starts at the front with nothing drawn.
- The layers in sight are the one in the spotlight, or else all that aren't hidden. A hidden child
  is never in the spotlight.
- `who` finds the front layer, of those in sight, that has a colour at that light. That it answers
  with that child's name is only tested, as is the answer to `list`.
- A command is refused just when its name is unknown or taken, its light is off the wall, or its
  spotlight is on a hidden child. A refusal changes nothing, and nor do `list` and `who`.
- A wipe empties the child's finished frame, draft and queue, and they no longer count as too fast.
  No line from a program that had joined by then is ever queued again.
- Any change to a finished frame, or to how the layers are arranged, marks the picture as changed.
- The code that talks to a child's program can't give a leader's command, and nothing that a program
  does adds a child or rearranges the layers.

**Panels** (delivery.stet, link.stet, plan.stet, packet.stet, panel.stet)
- The worker's packets only ever put a whole picture on a panel's lights, and it's one that the
  worker chose for that panel. That's so however packets and answers are lost, repeated or late, and
  whenever the panel or the worker restarts. It needn't be the latest picture: a late packet can
  bring back an earlier one, even a wiped one, on a panel that has restarted.
- Once packets and answers get through again, the panel shows the latest picture. That takes the
  packets that were already waiting, and then at most two more updates or idle checks.
- A packet has the bytes that are given above, and at most 512. Packets and answers read back as
  they were written.

The proofs about panels assume that a panel behaves as panel.stet does, that packets aren't damaged
on the way, and that two runs of the worker never use the same stamp. Each run picks its first stamp
at random, from 2^62.

**Only tested**
- The loop that keeps a panel painted, in painter.stet: asking for a new picture, resending at the
  panel's pace, hearing its answers, and checking an idle panel. The proofs use delivery.stet in its
  place.
- Reading a program's lines and working out what they say, and noticing that it has gone. That its
  last line counts however it ends, and that a notice about a mistake doesn't cost it its picture.
- Reading every line that has reached the wall from a program that has gone or been replaced, and
  not waiting for more. The order in which names are read.
- Putting a flood's lines aside and reading them later, in flood.stet, and that each program that's
  put aside has a `show` waiting.
- Which spellings count as the same name, for a program and for the leader. That a name with a
  control character is refused, and that no answer to the leader has one.
- Reading the leader's lines and working out what they say, and the words of each answer. That
  waiting for a command, or a flood of them, doesn't delay drawing or stopping.
- Telling a program that it's hidden, put back or wiped, and hanging up on it. That those notices
  don't cost it the lines that have reached the wall.
- That a flood of programs doesn't keep another child from connecting, or pile up connections or
  memory.
- What each line costs, how much hidden work is skipped, and how compact the brushes are.
- That a runaway program is counted as too fast.
- The notices, the command line, the pretend wall, and all timing.

The tests compare the worker with a simple model, run it in simulations, and run it on real sockets
in test/, with a separately written panel, 30 endless loops at once, and floods of short programs
and of the leader's commands.

**Checked at run time:** each `require`, and indexes and arithmetic that aren't proved safe. If one
fails during a round, or while a line is queued, a command obeyed or a panel painted, the worker
stops.
