# Notes

## Open questions
SPEC.md is a brief, so these were decided without the owner.

- **What do the real panels speak?** The brief doesn't say, so the worker has a small UDP protocol
  of its own. It takes for granted that a panel can draw out of sight and then show the result.
- **Who is a child?** One of the names that the leader lists at the start, so that a loop can't get
  more turns by making up names. There are no passwords, and a late arrival needs a spare name.
- **Whose layer is on top?** The order of that list, which never changes. So a child who is high in
  it can cover the others' pictures, though not take their turns.
- **Should pictures outlast the worker?** They don't. A worker that starts again has a dark wall.

## Rules that must always hold
1. Once we stop drawing, every panel shows exactly our layers combined, even if messages were lost
   or a panel was switched off and on.
2. Nobody sees my frame until I've finished it, and then they see all of it, with nothing from the
   next one.
3. When I erase, whatever is beneath shows through. I can't change anyone else's layer.
4. Someone else's endless loop never takes my turn.
5. Skipping hidden work never changes the picture.
6. A mistake costs me only that line, and I'm told about it kindly.
