# Shared Light Wall

This program runs a wall of coloured lights for a children's coding club. Each child writes a
program that draws dots, lines and rectangles, and all of their pictures share the one wall.

The program in this folder is called the *worker*. It gives each child a layer of their own and an
equal turn, works out what's visible, and sends each of the wall's slow panels just the changes. It
resends what's lost, repaints panels that restart, and tells children kindly about mistakes and
loops that are too fast.

## Running a wall
You need Stet to build the worker, and Python 3 for the examples, but you don't need any panels to
try it. Build it in this folder:

    stet build -o tmp/light-wall

Then run each of these in a terminal of its own, in this order. The first shows two pretend panels,
and the second is the worker. The others draw a mountain for Tāne, and a bouncing ball for Mere.
Press Ctrl-C to stop any that's still running.

    tmp/light-wall pretend --port 7001 --port 7002
    tmp/light-wall run --controls --listen 127.0.0.1:7000 --panel 127.0.0.1:7001 --panel 127.0.0.1:7002 Tāne Mere
    python3 examples/maunga.py Tāne
    python3 examples/bounce.py Mere

The names after `run` are the children who may draw, from the back layer to the front. On a command
line, a name with a space needs quotes, as in `python3 examples/maunga.py "Te Aroha"`. Without them,
that example ends in a traceback, and the worker would take Te and Aroha for two children.

At the club, use `--listen 0.0.0.0:7000` and the real panels' addresses, in reading order. A child
on another computer gives an example the wall's address after their name, as `HOST:PORT`. There are
no passwords, so keep the wall on the club's own network. `tmp/light-wall run --help` lists the
options for its shape and speed.

Turns share out the drawing, but not a panel's time. A noisy picture, with many lights changing to
different colours, takes many packets, and slows everyone's updates on that panel. The pictures
don't outlast the worker, so the wall starts dark each time.

## Leading the wall
With `--controls`, the club's leader can type commands in the worker's terminal, one to a line.
Without that option, its input is never read. If the input ends, the wall carries on.

| Command | What it does |
|-|-|
| `list` | Gives the children from back to front, marked `(hidden)` or `(spotlight)`. |
| `who X Y` | Gives the child whose colour is on top at that light, or `nobody`. Black is a colour. |
| `add NAME` | Adds a child at the front, with an empty layer and an equal turn. |
| `front NAME`, `back NAME` | Moves that layer. The others keep their order. |
| `hide NAME`, `unhide NAME` | Leaves that layer out of the picture, or puts it back in its place. |
| `spotlight NAME` | Shows that layer alone, in place of any earlier spotlight. |
| `together` | Ends the spotlight. Hidden layers stay hidden. |
| `wipe NAME` | Throws away all of that child's drawing, for good. |

NAME is the rest of the line, with no quotes. It can be in any capitals, but needs its macrons. A
name that has a control character, such as an arrow key sends, is refused here and on the command
line. Each command gets one line in answer. `ok` means that it's done, or was so already, and `sorry`
means that nothing has changed.

On the wall above, a leader finds out whose picture is at the top left, takes it down, and lets a
latecomer in. Each command is followed by the worker's answer.

    who 0 0
    ok: Tāne
    hide Tane
    sorry: I don't know anyone called "Tane". To see the names, type: list
    hide tāne
    ok
    add Te Aroha
    ok
    list
    ok: Tāne (hidden), Mere, Te Aroha

**Hiding can be undone.** A child who is hidden, or outside the spotlight, keeps their turns and can
go on drawing. Their program is told when they're hidden and when they're put back, and so is one
that starts while they're hidden. A hidden child can't have the spotlight, and hiding the child who
has it ends it.

**Wiping can't be undone.** It empties the child's layer, drops all of their waiting lines, and
tells their program and hangs up on it. They keep their place, stay hidden or in the spotlight, and
can start again at once. If they keep sending the same picture, hide them instead.

A panel finishes an update once that has first been sent. So one that's slow or out of reach may
show one more old picture before it catches up, even a picture that has since been hidden or wiped.

## Drawing
A child's program connects to the worker by TCP and sends lines of text. examples/wall.py does that
for Python, and sends the name for you. Save this beside it as examples/flag.py:

    from wall import Wall

    with Wall() as wall:
        wall.send("clear")
        wall.send("rect", 3, 2, 10, 6, "red")
        wall.send("line", 2, 2, 2, 14, "white")
        wall.send("show")

Then `python3 examples/flag.py Mere` puts a red flag on Mere's layer. These are all of the lines that
a program can send.

| Line | What it does |
|-|-|
| `name Mere` | Says who you are. Send it first. |
| `dot X Y COLOUR` | Colours one light. `0 0` is the top left. |
| `line X1 Y1 X2 Y2 COLOUR` | Draws a line, with both of its ends. |
| `rect X Y WIDTH HEIGHT COLOUR` | Draws a filled rectangle. |
| `clear` | Erases your whole layer. |
| `slide DX DY` | Moves all that you've drawn so far DX lights right and DY lights down. |
| `show` | Finishes your frame and puts it on the wall. The next frame starts as a copy of it. |

A colour is red, orange, yellow, green, blue, purple, pink, brown, grey, white or black, the same in
te reo Māori (whero, kōwhai, kākāriki and so on), or a code such as `#ff8000`. The colour `erase`
lets the layers beneath show through, but black hides them like any other colour. A light that nobody
has drawn on is dark. Shapes may hang off the wall. When your program ends, its finished frame stays
on the wall, and an unfinished one is dropped.

To move your picture, slide it. `slide 1 0` goes one light to the right, and negative numbers go left
and up. Like any drawing, it's seen at the next `show`, and shapes that come after it go where their
own numbers say. A light that nothing slides onto is erased. Whatever is over the edge of the wall
is gone, and sliding back doesn't return it. examples/waka.py draws a waka once, and sails it across:

    python3 examples/waka.py Mere

The wall answers only when it has a notice for you:

    Oops, I skipped line 3. I need a whole number like 7, but I got "1.5".
    Whoa, you're drawing faster than the wall can keep up! Try a short sleep in your loop.

If you draw, and haven't sent `show` five seconds later, you're reminded:

    Nobody can see your new drawing yet. When it's ready, send: show

If the wall is too far behind to read your lines just then, it can't know whether a `show` is among
them, so it says this instead:

    I'm still working through your drawing. It goes on the wall when I reach your show.

If it then reads all that you've sent, and that drawing still has no `show`, the reminder follows.

### The 1,000-line rule
If your program sends 1,000 lines or fewer, it's *short*. Count every line: your name, blank lines
and mistakes too. A short program can just send its picture and stop, and the wall will draw
everything up to its last `show`. That's so even if you were told that you're too fast, or you press
Ctrl-C, or you start another program. Whatever comes after the last `show` is thrown away.

When you start a new program, your old one skips to the last picture that it finished, and the new
one draws on top of that.

There are three limits.
- **A longer program** can lose the lines that haven't been drawn yet, when it stops or you start
  another. That's how you get rid of a loop that has run away.
- **If you have more than 1,000 lines waiting,** from all of your programs together, then starting
  or stopping a program can throw them all away. So let the wall catch up between big drawings. Once
  a program has been replaced, only the drawing in its finished frames counts, and its last `show`.
- **A line has to reach the wall.** Your computer may throw away lines that it hasn't sent yet, if
  your program stops without reading its notices. That includes being told that you're hidden.

A notice about a mistake never costs you a line that has reached the wall, even if you don't read it.
Your last line needs no newline, so long as your program then ends.

To be sure that all of a drawing arrives, however long it is, close only your sending side, and read
until the wall hangs up, as examples/wall.py does.

## Turns
Every 20 ms each child gets a turn of the same number of pixels, by default as many as the wall has.
A shape costs the lights that it touches, though a slanted line that leaves the wall may also pay
for some that it misses. `show` costs the rectangle around what changed. Every slide, even
`slide 0 0`, costs the whole wall, as `clear` does, and so does the `show` after it. Every line of
text costs at least 8. A child saves up over several turns for something bigger than one. A longer
program has to wait while its child has 1,024 lines queued.

Hidden work is skipped: shapes that a rectangle or `clear` soon covers in the same frame, whatever
is off the wall or behind another layer, and frames that a slow panel has no time for. A program
that's been replaced goes straight to the last frame that it finished, so a shape of its own that's
soon covered is skipped even with a `show` in between. The rest is paid for in that child's turns.
A slide, or a shape that it moves, is skipped only if the whole wall is soon covered.

## What a panel has to do
A panel has a hidden picture, and an 8-byte *stamp* that is all zeros at power-on. The worker sends
UDP packets of up to 512 bytes, and waits for each one's answer before it sends the next.

    packet   'D' or 'S', the stamp it builds on (8 bytes), its own stamp (8), any number of brushes
    brush    0, x, y, width, height, red, green, blue       fills a rectangle
             n, x, y, then n times red, green, blue         sets n lights in a row (1 to 64)
    answer   'A', the packet's stamp (8), the panel's stamp (8)

If a packet builds on the panel's stamp, the panel draws the brushes on its hidden picture and takes
the packet's stamp. After an `S` it also copies that picture to its lights. It answers every packet,
drawn or not, unless a brush doesn't fit on it. An idle panel gets an empty packet each second,
which is how a restart is noticed.

## What's proved and what's tested
A rule that's *proved* has been checked for every possible input. One that's *only tested* has been
tried on many examples, which could have missed something. These are the main things that are proved.
They start from lines and commands that the worker has read and understood, and hold as long as it
doesn't crash or hang.

- A child can only draw on their own layer, and nobody sees a frame until it's finished. Where they
  erase, whatever is beneath shows through.
- Every child gets their full turn's worth of pixels, whatever the others' programs do.
- A short program's last picture is kept, if that child's other programs are short too. They can
  still lose it by having over 1,000 lines waiting, or by being wiped.
- Only `wipe` lets the leader change a child's drawing, and no child's program can give a leader's
  command.
- The worker only ever puts whole pictures on a panel that works as it should, and the latest one
  appears once packets get through. A late packet can bring back an older one, even a wiped one.

Much of the rest is only tested. That includes reading what children and the leader send, the loop
that sends packets to the panels, every notice and answer, and how long anything takes. So is the
rule that `hide` always hides the child who is named.

### The proofs in detail
The same conditions apply here. A child's *draft* is their unfinished frame, and their *queue* is
their lines that are waiting for a turn.

**Drawing** (shape.stet, layer.stet, wall.stet, coach.stet)
- A shape colours or erases its own lights in the draft, and no others. A line has the nearest
  light at each step, has both of its ends, and is the same drawn from either. `clear` reaches every
  light, on a wall of up to a million each way.
- A shape counts as off the wall just when none of its lights is on it.
- A slide moves every light of the draft by the same amount, and changes no colour. A light that
  nothing slides onto is erased, so nothing comes in from over the edge. A slide of up to a million
  lights each way is never a mistake.
- Drawing, sliding or dropping a draft never changes the finished frame. `show` makes the finished
  frame exactly the draft.
- The picture that's worked out for a panel is the finished frames that are in sight, stacked in the
  leader's order. Where a child has erased, it's what it would be without them. Each light of the
  wall is on just one panel.

**A child's lines** (child.stet, replay.stet)
- Queued lines are drawn in order, and skipping hidden work never changes the finished frame.
- Nothing after a `show` is seen before the next one, and a mistake changes no light.
- A child never spends more pixels than their turns have given them, and loses none while they have
  lines waiting. A turn stops early only at a line that they can't yet pay for.
- If no more lines come, the queue empties. That takes at most a whole wall's worth of pixels for
  each line, or 8 on a tiny wall.

**Short programs** (backlog.stet, child.stet, replay.stet, club.stet, member.stet)
- A short program's lines are kept when it stops or is replaced, however fast it was, unless the
  child has over 1,000 waiting or is wiped. Of a replaced program, that counts only the drawing in its
  finished frames and one `show`. That's proved when the child's other programs are short too. That
  its lines are kept when it takes over from a longer one is only tested.
- Stopping or replacing a longer program never drops an earlier one's queued lines, unless over
  1,000 are waiting.
- If a program's lines are kept and nothing replaces it, all of its frames play. If it's replaced,
  only its last one does, and that's the picture that drawing them all would have given.
- Nothing that a program left unfinished gets into the next program's frame.
- A child's programs are drawn in the order that they joined, and their lines never mix. A new
  program's lines are held only until the earlier ones have left, and those can't add any later.
- Earlier programs never leave more than 1,000 lines in the queue.
- A program never counts as too fast while its lines wait behind an earlier program's.

**Other children** (club.stet)
- When a program joins, sends a line or leaves, nothing of another child's changes: not their layer,
  queue, saved pixels, programs or notices.
- In each round of turns, every child gets exactly as far as they would alone. That's counted in
  pixels, and not in the computer's time.

**The leader** (leader.stet, stage.stet, club.stet, wall.stet)
- No command changes a child's layer, queue, saved pixels or programs, except a wipe of that child.
  None changes the size of a turn. So a child who is out of sight draws just as fast.
- `front`, `back`, `spotlight` and `together` do what the table above says, and nothing else. `hide`
  and `unhide` move no layer, and hide or put back nobody else. That they hide the named child and
  put them back, every time, is only tested.
- Every child has just one place, and one who is added starts at the front with nothing drawn.
- The layers in sight are the one in the spotlight, or else all that aren't hidden. A hidden child
  is never in the spotlight.
- `who` finds the front layer, of those in sight, that has a colour at that light. That it answers
  with that child's name is only tested, as is the answer to `list`.
- A command is refused just when its name is unknown or taken, its light is off the wall, or its
  spotlight is on a hidden child. A refusal changes nothing, and nor do `list` and `who`.
- A wipe empties the child's finished frame, draft and queue, and they no longer count as too fast.
  No line from a program that had joined by then is ever queued again.
- Any change to a finished frame, or to how the layers are arranged, marks the picture as changed.
- The code that talks to a child's program can't give a leader's command, and nothing that a program
  does adds a child or rearranges the layers.

**Panels** (delivery.stet, link.stet, plan.stet, packet.stet, panel.stet)
- The worker's packets only ever put a whole picture on a panel's lights, and it's one that the
  worker chose for that panel. That's so however packets and answers are lost, repeated or late, and
  whenever the panel or the worker restarts. It needn't be the latest picture: a late packet can
  bring back an earlier one, even a wiped one, on a panel that has restarted.
- Once packets and answers get through again, the panel shows the latest picture. That takes the
  packets that were already waiting, and then at most two more updates or idle checks.
- A packet has the bytes that are given above, and at most 512. Packets and answers read back as
  they were written.

The proofs about panels assume that a panel behaves as panel.stet does, that packets aren't damaged
on the way, and that two runs of the worker never use the same stamp. Each run picks its first stamp
at random, from 2^62.

### What's only tested
Besides the exceptions above, none of this is proved.
- **Painting.** The proofs use delivery.stet in place of painter.stet's loop, which asks for new
  pictures, resends at a panel's pace, hears its answers and checks it when it's idle.
- **Reading programs.** Tests check that names are read in order, that each line is understood, and
  that a program's last line counts however it ends. They check that a program that has gone is
  noticed, and that the wall reads every line that has reached it from one that has gone or been
  replaced, without waiting for more.
- **Notices.** Tests check what programs are told, and that a wiped one is hung up on. They check
  that a notice about a mistake or from the leader costs no line that has reached the wall, and that
  a runaway program is counted as too fast.
- **Floods of programs.** Tests check that a flood's lines are put aside and read later, and that
  each program that's put aside has a `show` waiting. They check that a flood doesn't keep another
  child from connecting, even on a very busy computer, or pile up connections or memory.
- **Names.** Tests check which spellings count as the same name, for a program and for the leader,
  and that a name with a control character is refused.
- **The leader's typing.** Tests check how each line is understood, the words of each answer, and
  that no answer has a control character. They check that waiting for a command, or a flood of them,
  doesn't delay drawing or stopping.
- **Costs and the rest.** Tests check what each line costs, how much hidden work is skipped and how
  compact the brushes are. The command line, the pretend wall and all timing are only tested too.

The tests compare the worker with a simple model, and run it on a simulated network in src/scenes/.
The scripts in test/ run it on real sockets, with a separately written panel, 30 endless loops at
once, and floods of short programs and of the leader's commands. `stet prove` checks the proofs, and
`stet test --scripts` runs the tests.

Each `require` is checked as the worker runs, and so is any index or arithmetic that isn't proved
safe. If one fails during a round, or while a line is queued, a command obeyed or a panel painted,
the worker stops.
