# Notes

## Rules that must always hold
1. The ship has the slots, covers and bulkheads that its profile gives, and no others. All of its
   hold is below all of its deck.
2. In no bay of an accepted profile do two covers share more than one row, or the whole width of
   either.
3. A code is read as the place that it names: bay, row and tier, with odd rows to starboard. A code
   that names no place on this ship is refused, and never skipped. So is a box that crosses a
   bulkhead, and a bulkhead rules out no other box.
4. A long box takes up both of its short bays. Any two boxes that need the same space are reported,
   once, and no others.
5. A box is reported as unsupported exactly when one of its ends has nothing to stand on.
6. A box's neighbors are the boxes physically beside it, across the centerline too, whatever their
   numbers.
7. Once the boxes on a lifting list are off, nothing is left above the wanted box, and no box came
   off that wasn't in the way. The list never names a box twice, or before one that rests on it.
8. Every step of a lifting list or a port call can be done when its turn comes. No box is taken from
   or put under another box or a closed cover. No box stands on a cover that's open, however the
   deck narrows. During a call, the stow never has an overlap or an unsupported box.
9. Exactly the port's boxes are discharged. Every other box sails once, with its own port, or is
   named as having no place.
10. A box that was set aside keeps its bay and its level. If it has a place in its own row, it gets
    that place, which no box from another row takes or changes. Otherwise it goes to the nearest row
    that has a place within rule 8, and stays on the quay only if there's none.
11. A command never exits with 0 when its answer needs attention:
    - `check`, `lift`, `discharge` and `sail`, if the stow has an overlap or an unsupported box. The
      last two then print nothing.
    - `lift`, `discharge` and `sail`, if they work a bay with an exposed row, or if the ship has
      covers and a box that has to come off, including the wanted one, is uncovered.
    - `discharge` and `sail`, if a box has no place.

## Other rules that a user would notice
- If either file has a mistake, nothing is printed but the first mistake on each bad line. A
  profile's covers and bulkheads are looked at once its other lines are right, and no line is
  refused for clashing with one that was itself refused.
- In both files, a line and its comment end with CR LF or any one of Unicode's line breaks: LF, VT,
  FF, CR, NEL, LS or PS. A page break (FF) that's next to an LF or a CR LF doesn't count as a line.
- A code that's listed more than once is an overlap. It's described and lifted only once.
- For an empty list, `check` says "no problems in 0 boxes". A list that was cut short just after a
  code isn't noticed.
- A box stands on its corner posts. So a short box on a long one is unsupported, and so is a long
  box that's staggered over two other long ones. A long box on two short ones is supported.
- Only the box with the gap under it is called unsupported, and not the boxes on top of it.
- A deck box doesn't need anything in the hold beneath it.
- Where only one of the hold and the deck has a center row, their rows are half a box apart, so two
  deck rows can be above one hold row.
- A long box is refused if only one of its two bays has a center row at its level.
- "2nd tier on deck" counts from the ship's lowest deck tier, and likewise in the hold, even where
  the box's own stack begins higher.
- `describe` keeps the listed order. `check` prints repeated codes, then other overlaps, then
  unsupported boxes.
- A lifting list leaves out the wanted box and the hatch covers, so it's empty for a box that's
  free. Within a tier it goes by code. A box that's above a gap is still in the way.
- A cover's refusal names a row that none of its bays has, if there is one, before a bay that has no
  deck slots.
- Opening a cover doesn't open another just because they share a row.
- If the stow has a problem anywhere, `lift` still prints its list, but warns and exits with 1.
- `lift` needs the box's own code. Given 010182 where 020182 stands, it refuses and names that box.
- The code that's given to `lift` on the command line takes no port.
- A code that's listed twice has the ports of both listings, so a call at either is refused for the
  overlap, with 1, and not for an unknown port.
- A box that has no place still counts as set aside. The warning about it leaves out its port, in
  `sail` too.
- A row that a bay lacks still counts toward nearness, since it leaves a gap of its width. The
  center row is the exception, and counts only where the box's bay and level have one.
