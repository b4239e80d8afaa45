# Notes

## Open questions
None.

## Rules that must always hold
1. Once we stop drawing, every panel shows exactly the layers that the leader has left in sight, in
   the leader's order, even if messages were lost or a panel was switched off and on.
2. Nobody sees my frame until I've finished it, and then they see all of it, with nothing from the
   next one.
3. When I erase, whatever is beneath shows through. I can't change anyone else's layer.
4. Someone else's endless loop never takes my turn.
5. Skipping hidden work never changes the picture.
6. A mistake costs me only that line, of those that reached the wall, even if I never read my
   notices. I'm told about it kindly.
7. If my program is short, the last frame that it finished goes on my layer, however it ends, unless
   I have over 1,000 lines waiting or the leader wipes me.
8. Nothing that my old program left unfinished is ever seen.
9. Nobody's programs, however many they start, take my turn.
10. Nothing that the leader does changes my layer, loses my lines or takes my turn, except wiping me.
11. Nothing that was wiped comes back.
12. No child's program can give a leader's command.
13. A slide moves every light of my drawing by the same amount, and changes no colour.
14. Programs that never slide draw just as they would if there were no `slide`.

## Other rules
- With `--controls`, each line of the worker's input is a leader's command. It takes effect and gets
  one answer, or is refused and changes nothing. The wall carries on when the input ends.
- A child who is out of sight keeps their turns. Their program is told when they're hidden and
  unhidden, and when it starts while they're hidden. Hiding the child in the spotlight ends it.
- That notice waits while the program has lines that the wall hasn't taken, until it's too fast or
  gets another notice. One that starts while hidden isn't told for 0.1 s, unless it ends sooner.
  The program is told even though its own computer may then drop lines that it hasn't sent yet.
- A wipe empties a child's frames, drops all of their waiting lines, and hangs up on their programs.
  They keep their place, and stay hidden or in the spotlight. A wiped program that's still sending
  half a second later has its connection reset.
- A name can't have a control character, except a tab, line feed, form feed or carriage return, which
  count as spaces. No answer to the leader has a control character before its newline.
- An update counts as begun once it's first sent, so a panel that was out of reach but stayed on may
  briefly show a picture that has since been hidden or wiped.
- Commands wait while their answers go unread, but still work if the output is closed. A line that's
  cut short by SIGTERM or a failed read isn't obeyed. A name is listed with single spaces.
- A child has one program at a time. A new one takes over, and the old one is told and hung up on,
  once the lines that have reached the wall have been read.
- A last line with no newline counts once its program has ended, whatever notices it left unread.
  Half a line from a program that's replaced while it's still connected doesn't count.
- Each program that's replaced gets its own last frame shown, so hundreds of short ones that each
  fill the wall can hold up that child's next one for 20 seconds.
- A program that ends partway through its first line, or stops there for ten seconds, is told what
  to send and hung up on. Anywhere else, it may pause for as long as it likes.
- `slide DX DY` moves the child's unfinished frame, erased lights and all. What goes over the edge is
  gone, and a light that nothing slides onto is erased. No distance within the limits is a mistake.
- Every slide costs as much as `clear`, even `slide 0 0`. A replaced program's slides are still paid
  for unless the whole wall is soon covered, so 500 can hold up that child's next one for 10 seconds.
- A finished frame stays when its program ends. An unfinished one is dropped.
- A child is too fast once they haven't caught up for 100 turns, or about two seconds. A turn that
  began with a full queue doesn't count as catching up. A program is too fast, and is told so, once
  100 of those turns have gone on its own lines, and not on what an earlier program left.
- When a program of over 1,000 lines is replaced or its connection breaks, its waiting lines are
  dropped if the child is too fast or has 1,000 queued, of any kind. Otherwise they're still drawn.
- A child's waiting lines leave out names, and a replaced program's blank lines, mistakes, earlier
  `show`s and unfinished frame. A line that's too long counts once, whatever its size.
- A program is replaced as soon as a later one's name is read. The limit of 1,000 goes by that count
  of waiting lines, however quickly the programs arrive.
- When a child has over 16 programs at once, with over 1,000 lines unread or held among them, the
  replaced ones are hung up on first and read afterwards. So they may not be told of their mistakes.
- A program that's too fast and exits without listening counts as broken, at its next notice. That
  is how Ctrl-C stops a long loop's backlog within seconds.
- Once a program has been told of a mistake, or that it's hidden or put back, a broken connection
  counts as an ordinary exit, since that notice may be the cause. It then counts as broken only when
  its latest notice is that it's too fast, so such a loop can take five seconds longer to stop.
- Black is a colour, and hides what's beneath. A light that nobody has drawn on is dark.
- Each panel changes by itself, so neighbours may briefly show different finished frames.
- Every five seconds, a program is told of at most five mistakes, then how many more there were, and
  once that it's too fast. A shape that's wholly off the wall counts as a mistake.
- A program needn't read its notices. While its connection is full of them, new ones are dropped.
- A child who hasn't sent `show` five seconds after drawing is reminded, and again if they end so.
  Every slide counts as drawing. A reminder that has to wait for the wall to read their lines still
  comes if they've ended by then, just before the one for ending so.
- Names, commands and colours can be in any capitals. Colours don't need their macrons, but names do.
- A number is whole and within a million of zero, a line is at most 1,024 bytes, and a panel is at
  most 255 lights each way.
- The wait before a resend starts at `--ack-timeout`, and follows a slow panel's pace, up to 64 times
  that. A panel that needs several seconds for a packet may be called quiet until that's learned.
- The leader's log says when a panel goes quiet, comes back or has to be repainted.
- At SIGTERM the worker stops without drawing what's waiting, and the panels keep their pictures.
