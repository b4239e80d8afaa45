# Notes

## Open questions
None.

## Rules that must always hold
1. Once we stop drawing, every panel shows exactly the layers that the leader has left in sight, in
   the leader's order, even if messages were lost or a panel was switched off and on.
2. Nobody sees my frame until I've finished it, and then they see all of it, with nothing from the
   next one. Nothing that my old program left unfinished is ever seen.
3. When I erase, whatever is beneath shows through. I can't change anyone else's layer.
4. Nobody else's programs take my turn, whether they loop endlessly or however many they start.
5. Skipping hidden work never changes the picture.
6. A mistake costs me only that line, of those that reached the wall, even if I never read my
   notices. I'm told about it kindly.
7. If my program is short, the last frame that it finished goes on my layer, however it ends, unless
   I have over 1,000 lines waiting or the leader wipes me.
8. Nothing that the leader does changes my layer, loses my lines or takes my turn, except wiping me.
9. Nothing that was wiped comes back.
10. No child's program can give a leader's command.
11. A slide moves every light of my drawing by the same amount, and changes no colour.

## Other rules
These are the ones that neither SPEC.md nor README.md gives.

### Names and lines
- A program's name, commands and colours can be in any capitals. Its name needs its macrons, but
  colours don't.
- In a name, a tab, line feed, form feed or carriage return counts as a space, and isn't refused as a
  control character. A name is listed with single spaces.
- A number is whole and within a million of zero, and a line is at most 1,024 bytes.
- A program that ends partway through its first line, or stops there for ten seconds, is told what
  to send and hung up on. Anywhere else, it may pause for as long as it likes.

### Notices
- Every five seconds, a program is told of at most five mistakes, then how many more there were, and
  once that it's too fast. A shape that's wholly off the wall counts as a mistake.
- A program needn't read its notices. While its connection is full of them, new ones are dropped.
- Every slide counts as drawing for the reminder to send `show`. A program that ends without that
  `show` is reminded again. A reminder that had to wait for the wall to read its lines still comes,
  just before the one for ending so.
- The notice that a child is hidden or put back waits while the program has lines that the wall
  hasn't taken, until it's too fast or gets another notice. One that starts while hidden isn't told
  for 0.1 s, unless it ends sooner.

### Replacing a program
- A child has one program at a time. It's replaced as soon as a later one's name is read, and is told
  and hung up on once its lines that have reached the wall have been read. If it's still connected,
  half a line doesn't count.
- Each replaced program gets its own last frame shown, and its slides are still paid for. So hundreds
  of short ones that each fill the wall can hold up that child's next one for 20 seconds, and 500
  slides can for 10.
- When a child has over 16 programs at once, with over 1,000 lines unread or held among them, the
  replaced ones are hung up on first and read afterwards. So they may not be told of their mistakes.
- Programs are let in as they connected, so one that starts during a flood may wait a moment. It's
  never turned away for having waited.

### Dropping waiting lines
- The limit of 1,000 waiting lines leaves out names, and a line that's too long counts once, whatever
  its size. The count is the same however quickly the programs arrive.
- A child is too fast once they haven't caught up for 100 turns, or about two seconds. A turn that
  began with a full queue doesn't count as catching up. A program is too fast, and is told so, once
  100 of those turns have gone on its own lines, and not on what an earlier program left.
- When a program of over 1,000 lines is replaced or its connection breaks, its waiting lines are
  dropped if the child is too fast or has 1,000 queued, of any kind. Otherwise they're still drawn.
- A program that's too fast and exits without listening counts as broken, at its next notice. That
  is how Ctrl-C stops a long loop's backlog within seconds.
- Once a program has been told of a mistake, or that it's hidden or put back, a broken connection
  counts as an ordinary exit, since that notice may be the cause. It then counts as broken only when
  its latest notice is that it's too fast, so such a loop can take five seconds longer to stop.

### The leader's commands
- Commands wait while their answers go unread, but still work if the output is closed. A line that's
  cut short by SIGTERM or a failed read isn't obeyed.
- No answer has a control character before its newline.
- A wiped program that's still sending half a second later has its connection reset.

### Panels
- A panel is at most 255 lights each way.
- Each panel changes by itself, so neighbours may briefly show different finished frames.
- The wait before a resend starts at `--ack-timeout`, and follows a slow panel's pace, up to 64 times
  that. A panel that needs several seconds for a packet may be called quiet until that's learned.
- The leader's log says when a panel goes quiet, comes back or has to be repainted.
- At SIGTERM the worker stops without drawing what's waiting, and the panels keep their pictures.
