# Reviews

## 2027-01-09, at 6416be8
One bug, and three known gaps for the owner to decide. Everything was seen with the built worker on
real sockets, on two 32 by 32 panels unless another wall is given.

### Bug: one mistake costs a short program its whole picture, if its `show` has no newline
Run the wall for Sam, and then this:

```python
import socket, time
s = socket.create_connection(("127.0.0.1", 7000))
s.sendall("\n".join(["name Sam", "dot 0 0 red", "dot 1 1 rde", "show"]).encode())
time.sleep(1)
```

**Right answer:** 0 0 is red. NOTES.md says that a mistake costs only that line (rule 6), and that a
short program's last frame goes on its layer however it ends (rule 7). Every byte reached the wall,
and no other program took over, so none of README.md's three limits applies. The wall does accept a
last line with no newline: without the mistake, this program lights 0 0.

**What it did:** the wall stayed dark, and neither the child nor the leader saw why. Without the
sleep, it stayed dark in 10 runs of 10, and lit in 10 of 10 once the mistake was taken out.

The picture is also lost in these cases, each with a last `show` that has no newline and a program
that exits without listening:
- The mistake is `dot 64 0 red`, which is just off the wall.
- There's no mistake, but the program waits 6 seconds before it exits. After 1 second, it's shown.
- There's no mistake, but it sends `slide 1 0` and `show` 100 times first, and exits after 3 seconds.

It's shown if the program reads its notice, if `show` ends with a newline, or if Sam is hidden while
it runs and is put back afterwards.

### Known gaps, for the owner to decide
README.md or NOTES.md allows each of these, but they could hurt.

1. **One mistake can cost a longer program its whole picture, depending on its length.** A program
   sends its name, `dot 64 0 red`, N dots and `show` in one piece, and exits without listening. With
   2,040 dots the picture appeared in 0 runs of 5, with 1,500 in all 5, and with 1,010 in 1. Without
   the mistake it always appeared. A picture with a dot for each light is 2,048 lines, so a child can
   easily meet this. Should a picture that has wholly arrived be kept?
2. **A child can't get away from a short program that slides.** After 499 of `slide 1 0` and `show`
   with no sleep, the next program's `clear`, dot and `show` took 10 s to appear. After 997 slides and
   one `show`, it took 20 s. The new program got no notice, so it looks broken. README.md tells the
   child that the old one "skips to the last picture that it finished". Is that wait acceptable?
3. **A wiped picture can appear after the wipe.** A panel went out of reach, Sam showed a picture,
   and the leader wiped him. When the panel came back 5 s later, it briefly showed that picture, for
   the first time. A late copy of a repaint also put a wiped picture on a restarted panel, for 0.8 s.
   Rule 11 says that nothing wiped comes back. Is a flash of a rude picture acceptable?

### Also tried, with nothing found
- 60 random sessions against a separately written model. Each had three children at once, with up
  to ten programs each that slid, drew, made mistakes, and stayed, exited or were reset. Meanwhile
  the leader hid and moved layers, panels restarted, and a tenth of the packets were lost.
- Lines of 1,023 to 100,000 bytes with LF and CR LF, extreme and malformed numbers, odd colours,
  control characters, odd first lines and names, and extreme options.
- A wall of 2,040 by 255 with 30 endless loops: another child's dot took 0.09 s, and a restarted
  panel was repainted in 1.2 s. On 510 by 255, 130,050 dots of noise were shown and slid.
- About 5,000 connections left open, with no name, half a name, a wrong one or another child's, on a
  worker with 1,024 file descriptors. Another child still connected and drew at once.
- Ctrl-C on a sliding loop (it stopped in 5 s), killing and restarting a busy worker, junk sent to a
  pretend panel, and examples/maunga.py and examples/waka.py.
