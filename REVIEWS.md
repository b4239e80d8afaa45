# Reviews

## 2027-01-09, at 6416be8
One bug, and three known gaps for the owner to decide. Everything was seen with the built worker on
real sockets, on two 32 by 32 panels unless another wall is given.

### Bug: one mistake costs a short program its whole picture, if its `show` has no newline
Run the wall for Sam, and then this:

```python
import socket, time
s = socket.create_connection(("127.0.0.1", 7000))
s.sendall("\n".join(["name Sam", "dot 0 0 red", "dot 1 1 rde", "show"]).encode())
time.sleep(1)
```

**Right answer:** 0 0 is red. NOTES.md says that a mistake costs only that line (rule 6), and that a
short program's last frame goes on its layer however it ends (rule 7). Every byte reached the wall,
and no other program took over, so none of README.md's three limits applies. The wall does accept a
last line with no newline: without the mistake, this program lights 0 0.

**What it did:** the wall stayed dark, and neither the child nor the leader saw why. Without the
sleep, it stayed dark in 10 runs of 10, and lit in 10 of 10 once the mistake was taken out.

The picture is also lost in these cases, each with a last `show` that has no newline and a program
that exits without listening:
- The mistake is `dot 64 0 red`, which is just off the wall.
- There's no mistake, but the program waits 6 seconds before it exits. After 1 second, it's shown.
- There's no mistake, but it sends `slide 1 0` and `show` 100 times first, and exits after 3 seconds.

It's shown if the program reads its notice, if `show` ends with a newline, or if Sam is hidden while
it runs and is put back afterwards.

### Known gaps, for the owner to decide
README.md or NOTES.md allows each of these, but they could hurt.

1. **One mistake can cost a longer program its whole picture, depending on its length.** A program
   sends its name, `dot 64 0 red`, N dots and `show` in one piece, and exits without listening. With
   2,040 dots the picture appeared in 0 runs of 5, with 1,500 in all 5, and with 1,010 in 1. Without
   the mistake it always appeared. A picture with a dot for each light is 2,048 lines, so a child can
   easily meet this. Should a picture that has wholly arrived be kept?
2. **A child can't get away from a short program that slides.** After 499 of `slide 1 0` and `show`
   with no sleep, the next program's `clear`, dot and `show` took 10 s to appear. After 997 slides and
   one `show`, it took 20 s. The new program got no notice, so it looks broken. README.md tells the
   child that the old one "skips to the last picture that it finished". Is that wait acceptable?
3. **A wiped picture can appear after the wipe.** A panel went out of reach, Sam showed a picture,
   and the leader wiped him. When the panel came back 5 s later, it briefly showed that picture, for
   the first time. A late copy of a repaint also put a wiped picture on a restarted panel, for 0.8 s.
   Rule 11 says that nothing wiped comes back. Is a flash of a rude picture acceptable?

### Also tried, with nothing found
- 60 random sessions against a separately written model. Each had three children at once, with up
  to ten programs each that slid, drew, made mistakes, and stayed, exited or were reset. Meanwhile
  the leader hid and moved layers, panels restarted, and a tenth of the packets were lost.
- Lines of 1,023 to 100,000 bytes with LF and CR LF, extreme and malformed numbers, odd colours,
  control characters, odd first lines and names, and extreme options.
- A wall of 2,040 by 255 with 30 endless loops: another child's dot took 0.09 s, and a restarted
  panel was repainted in 1.2 s. On 510 by 255, 130,050 dots of noise were shown and slid.
- About 5,000 connections left open, with no name, half a name, a wrong one or another child's, on a
  worker with 1,024 file descriptors. Another child still connected and drew at once.
- Ctrl-C on a sliding loop (it stopped in 5 s), killing and restarting a busy worker, junk sent to a
  pretend panel, and examples/maunga.py and examples/waka.py.

## 2027-01-09, second review, at 8c1530d
Two more bugs, and four gaps for the owner to decide. The code hasn't changed since the review above,
so its findings stand. Everything was seen with the built worker on real sockets, on two 32 by 32
panels unless another wall is given.

### Bug 1: short programs that follow each other quickly lose their pictures, within the limit
Run the wall for Sam, and then this, which uses one connection for each row:

```python
import socket
for y in range(12):
    row = "".join(f"dot {x} {y} red\nshow\n" for x in range(64))
    with socket.create_connection(("127.0.0.1", 7000)) as s:
        s.sendall(f"name Sam\n{row}".encode())
```

**Right answer:** 12 red rows. Each program is short and has no mistake, so rule 7 in NOTES.md keeps
its last frame unless Sam has over 1,000 lines waiting. NOTES.md says that waiting lines leave out
"a replaced program's blank lines, mistakes, earlier `show`s and unfinished frame". So each replaced
row counts 65, and at most 11 × 65 + 128 = 843 are waiting, even if nothing has been drawn yet.

**What it did:** 8 to 11 of the rows never appeared, in 16 runs of 20. Most often only rows 8 to 11
were lit. The leader's log was empty. If the worker was paused while the script ran, rows 0 to 7 were
lost in all 20. All 12 rows appeared in 20 runs of 20 with a sleep of 1 ms between rows, and also
with one `show` for each row, which is the same 65 lines.

It can happen with just 24 lines waiting. Three programs ran back to back: a dot, `show` and 990 blank
lines; then a dot and `show`, ten times; then a dot and `show`. The first two pictures were lost in 29
runs of 30. All three listened until the wall hung up, and none was told of any loss.

### Bug 2 (small): a child who has sent `show` is told to send it
```python
import socket
s = socket.create_connection(("127.0.0.1", 7000))
rects = "".join(f"rect {i % 32} {i % 15} 32 16 red\n" for i in range(2500))
s.sendall(f"name Sam\n{rects}show\n".encode())
s.shutdown(socket.SHUT_WR)
print(s.makefile().read())
```

**Right answer:** only the notices about being too fast. NOTES.md gives the reminder to "a child who
hasn't sent `show` five seconds after drawing", and this one sent it within a millisecond.

**What it did:** it also said "Nobody can see your new drawing yet. When it's ready, send: show",
which sends the child looking for a mistake that isn't there. The picture appeared after 13 s.
100,000 random dots and a `show` got the same reminder.

### Known gaps, for the owner to decide
1. **A picture that's sent over many connections is mostly thrown away, with no notice.** With a
   connection for each of 32 rows (64 dots and one `show`), the top half was lost in 20 runs of 20.
   With one for each of the 2,048 dots, as a beginner's `dot()` helper might do, only 44 to 545
   appeared. README.md allows this, since over 1,000 lines were waiting, but the whole picture is
   under half a second's drawing. Should it be kept, or the leader's log say that it was dropped?
2. **A panel can stay dark for 15 s after it's back.** One stalled for 20 s, answered its backlog, and
   was then switched off for 2 s, as a leader might do to a frozen panel. It was repainted 15 s after
   it came on, or 9 s after a stall of 5 s. After a plain outage of 40 s it took 0.3 s. A panel whose
   answers all arrive twice is hit too: with 30% of packets lost a dot took up to 14 s, and with 50%
   over a minute, with no word in the log that it was quiet. With 50% lost and no repeats, the worst
   was 5.5 s. NOTES.md lets the wait grow to 64 times `--ack-timeout`. Is that too long?
3. **One child's noisy loop slows everyone on that panel,** as README.md says. With panels that take
   50 ms over a packet, Mere's dot took 0.06 s alone and 0.5 s beside Sam's loop of random dots. On
   64 by 64 panels it took 3 s, and `hide Sam` took 1.5 s to show. Is that "hogging the wall"?
4. **A name with a space trips up the examples.** `python3 examples/maunga.py Te Aroha` ends in a
   Python traceback, "not enough values to unpack". README.md adds Te Aroha without quotes in the
   leader's example, and never says that she needs them here.

### Also tried, with nothing found
- The order of 300 programs from one child, with the worker idle, paused, or busy with 30 loops. 256
  programs in a row whose `show` has no newline.
- Another child's speed beside loops of fills, diagonals, long lines, odd Unicode and new programs,
  on five walls up to 2,040 by 255. The worst was diagonals on the largest, which made 1.0 s of
  drawing take 1.6 s.
- An idle child with an unfinished frame, while 3,000 connections flooded a worker with 256 file
  descriptors. She kept her connection and her frame.
- Walls of several rows, panels of 7 by 5 and 1 by 255, 256 panels, IPv6, a host name, a host that
  doesn't exist, and late answers. A pretend wall of 2 by 2 panels of odd height, and a port in use.
- `--controls` with its input, output or log closed, and on a terminal that's stopped by Ctrl-S.
- The examples with a wrong name, and when they're wiped, replaced, interrupted or the wall stops.
- 24,000 programs among the leader's commands, and a dead panel retried for 20 s with
  `--ack-timeout 1ms`. No file descriptors leaked, and memory stayed under 4 MB.
