# Container Slot Codes

`slots` is a command for a ship's officer, who sees each container's position as a six-digit code.
Given a profile of the ship and a list of those codes, it says in words where each box is, reports
boxes that overlap or have nothing to stand on, and lists the boxes to lift off to reach one. It
also plans the crane's work at a port.

## Reading a code
A code has two digits each for the bay, the row and the tier.

- **The bay** counts from the bow. A short box takes an odd bay. A long box fills two odd bays, and
  goes by the even number between them.
- **The row** counts outward from the centerline, with odd numbers to starboard and even ones to
  port. Seen from astern, rows run 04, 02, 00, 01, 03, though there isn't always a center row 00.
- **The tier** counts upward in even numbers. The profile says which tiers are in the hold and which
  are on deck. On the sample ship, the hold's begin at 02 and the deck's at 82.

So 020182 is bay 02, row 01 and tier 82. That's a long box in bays 01 and 03, in the first row to
starboard and the first tier on deck.

## Running it
Build it from the top of this project, and run the examples there too. They use the sample ship and
lists in examples/.

    stet build -o slots

`describe` says where each box is, and what's beside it.

    $ ./slots describe examples/feeder.ship examples/loaded.txt
    010002: short box in bay 01, center row, 1st tier in the hold; nothing to port, nothing to starboard
    030002: short box in bay 03, center row, 1st tier in the hold; nothing to port, nothing to starboard
    020004: long box in bays 01 and 03, center row, 2nd tier in the hold; nothing to port, nothing to starboard
    020182: long box in bays 01 and 03, 1st row to starboard, 1st tier on deck; 010282 to port, nothing to starboard
    020184: long box in bays 01 and 03, 1st row to starboard, 2nd tier on deck; nothing to port, nothing to starboard
    010282: short box in bay 01, 1st row to port, 1st tier on deck; nothing to port, 020182 to starboard

`check` reports overlaps and unsupported boxes. Here `-` has it read the list from standard input.

    $ echo 020182 030182 050282 060284 | ./slots check examples/feeder.ship -
    overlap: 020182 and 030182 both take up bay 03
    unsupported: 060284 has nothing under its aft end in bay 07

`lift` lists the boxes that are in the way of the one that you name, in the order to lift them off.

    $ ./slots lift examples/feeder.ship examples/loaded.txt 030002
    020184
    010282
    020182
    020004

`discharge` prints the steps that take a port's boxes off. The list gives each box's port after its
code, as in `020002:NLRTM`, and a box without a port stays on board.

    $ ./slots discharge examples/feeder.ship examples/voyage.txt NLRTM
    set aside 020384
    set aside 010482
    discharge 020382
    open cover bays 01-03 from row 04 to row 03
    discharge 020006
    set aside 020004
    discharge 020002
    put back 020004 at 020002
    close cover bays 01-03 from row 04 to row 03
    put back 010482 at 010482
    put back 020384 at 020382
    set aside 060186
    discharge 060184
    discharge 060182
    put back 060186 at 060182
    total: discharge 5, set aside 4, open 1

`sail` prints the positions after those steps, ready for the next port.

    $ ./slots sail examples/feeder.ship examples/voyage.txt NLRTM
    010482
    020002:DEHAM
    020382:BEANR
    020582:DEHAM
    060002:DEHAM
    060182:DEHAM

The command exits with 0 if all is well. It exits with 1 if the answer needs your attention, because
of an overlap, an unsupported box, a missing cover or a box with no place, though `describe` never
does. It exits with 2 for a bad command line or input, and with 3 if its output couldn't be written.
A closed pipe, as after `| head`, ends it quietly with 141.

## Limits to know about
- **Don't save `sail`'s list over its own input.** In `./slots sail ship list NLRTM > list`, the
  shell empties the file before it's read, and the list is lost. Save it under a new name.
- **Check `sail`'s exit code before you use its list.** A `sail` that's refused prints its reason on
  standard error, and nothing else. The next command would read that as a sound, empty list.
- **`sail` drops the list's comments.** A container's number or a note on its cargo isn't carried to
  the next port.
- **Both files are read as UTF-8.** Bytes in a comment that aren't UTF-8 are ignored, and don't end
  its line. So another encoding's line break can leave codes hidden in a comment.
- **`no place` doesn't always mean that a box can't fit.** The plan opens no cover just to make
  room, and gives each box its nearest place even if a later one then has none. Opening another
  cover, or choosing another row for an earlier box, may help.
- **Two covers that share a row each reach across all of it,** wherever their real seam is. So in
  the bays that they share, a box under any part of that row needs both covers opened.
- **A cover that's left out of the profile doesn't always bring a warning,** as "A missing cover"
  explains below.

## The two files
In both, `#` begins a comment. **The positions** are codes, with spaces or line breaks between them.
Give `-` to read them from standard input. A code may carry its port, as in `020182:NLRTM`. A port
is two letters A–Z, and then three of A–Z or 0–9. Only `discharge` and `sail` use it.

**The ship profile** has lines like these, in any order:

    hold bays 01-07 rows 00-02 tiers 02-06
    hold bays 01-07 rows 03-04 tiers 04-06
    deck bays 01-07 rows 01-06 tiers 82-86
    cover bays 01-03 from row 04 to row 03
    bulkhead bay 04

- A `hold` or `deck` line gives a stack of those tiers to each of those rows, in each odd bay. Use
  several lines to follow the hull, and give each stack once. Its lowest tier stands on the ship.
- Numbers have two digits, and one number can stand for a range. Tiers are even, and all of the
  hold's are below all of the deck's.
- Row 00 is the center row. Where a bay's hold or deck has none, rows 01 and 02 touch, so a gap
  between them, as for a crane, can't be described.
- A `cover` line is a hatch cover, which lies under those two deck rows and all between them. To
  reach a box beneath it, all that stands on it comes off. Without `cover` lines, only deck boxes
  that are straight above count as being in the way. The same goes for any part of the hold that no
  cover is over, so give every cover.
- Each of a cover's two rows has to be on deck in at least one of its bays. The cover has its full
  width in all of them, for every rule, even where the deck is narrower. It's refused if only some
  of its bays have a center row on deck, or if one has no deck slots at all. So a cover over a bay
  with no deck slots can't be described.
- Two covers that have a short bay in common may share one deck row, since a box can stand on their
  seam. But a cover that's one row wide may not share its row, even at the other's edge. If two
  share more than they may, the later line is a mistake.
- A `bulkhead` line says that an even bay doesn't exist, in the hold or on deck, so a code in it is
  refused. It takes one number, and the ship has to have slots in both bays beside it. Those bays
  and the covers are unaffected, and giving it twice is harmless.

## How a port call is planned
A box that `lift` would list for one of the port's boxes is set aside on the quay, and a cover is
opened if it's over a box that leaves the hold. Boxes and covers that move and share a short bay,
directly or through others, make a *section*. The crane finishes each section before the next, from
the bow aft. It clears the deck, opens the covers, clears the hold, and then does the reverse. Boxes
come off from the highest tier and go back from the lowest, and within a tier by code.

A box goes back in its own bay, row and level, at the lowest tier that's free. If it would be
unsupported there, as a long box is over uneven stacks, it waits until the other boxes of its
section and level have gone back. In the hold, that's before the covers close. The waiting boxes are
then taken one at a time, lowest old tier first and then by code.

Each goes to the nearest row of its own bay and level that has a place for it, which is the row's
lowest free tier if the box is supported there. It may stand on any box, whatever that one's port.
Rows are counted as they lie across the ship, over the centerline too, and of two that are equally
near, the lower number wins. A place that's under a closed cover or a deck box is passed over, since
nothing more is lifted to reach it. The step is the usual one, as in `put back 020184 at 020282`,
with no warning of its own, and `sail` lists the box at its new position.

If no row has a place, the box stays on the quay, and its step is `no place for 020184`. `sail` ends
with a line such as `no place for 020184:DEHAM` for each, so its list is refused until you've placed
them. Both commands warn of the first, and exit with 1.

A port that's badly formed, or that no box has, is refused with 2. Otherwise, if `check` finds
problems, both commands say how many, print nothing, and exit with 1.

## A missing cover
A box in the hold is *uncovered* if, in either of its short bays, no cover is over any of its width.
If the wanted box or one on its list is uncovered, `lift` still prints the list, but exits with 1
and warns:

    slots: don't rely on this list: no cover is over 060002

It names the wanted box if that's uncovered, or else the first uncovered one on the list.
`discharge` and `sail` warn in the same way, of the first uncovered box that the plan takes out.

On a ship with covers, one of a short bay's hold rows is *exposed* if no cover is over any of its
width in that bay, whether or not it has boxes. A command *works* the short bays of each hold box
that's wanted, on the lifting list, discharged or set aside. If it works a bay with an exposed row,
it prints what it would have, but exits with 1 and warns:

    slots: don't rely on this list: no cover is over row 03 in bay 01

It names the lowest such bay, and that bay's lowest-numbered exposed row. So a plan that moves a box
to a row with no cover gets a warning too.

There's one cover warning at most, which is that of an uncovered box if both apply. It follows any
warning of the stow's problems, and comes before any of a box with no place. A hold that really is
open, or has a row that's wholly under the deck beside its hatch, gets it too. `describe` and
`check` don't warn.

**A mistake that exposes no row still gets no warning, and nor does a profile with no covers.** For
example, a cover may leave out a deck row and yet be over half of each hold row.

## What's proved, and what's tested
These are proved for any profile and any list of positions, once they've been split into lines:
- **The ship.** If a profile is accepted, the ship has just the slots, covers and bulkheads that its
  lines give. Each cover spans its line's bays, and in each of them reaches to the outer sides of
  its two rows, however the deck narrows. Every slot in the hold is below every slot on deck, and
  the covers are between them. No two covers share more than one row in a bay, and in no bay is one
  cover's whole width within another's.
- **The codes.** Any six digits, and nothing else, are read as a code with those digits. A list is
  accepted exactly when every word outside its comments is a code that fits the ship, with or
  without a port. A code fits if both its ends have slots, in line and with no bulkhead between
  them. Each is counted as often as it's written, and has just the ports written with it.
- **Overlaps.** Those found are exactly the boxes that share a short bay in the same row and tier,
  and the codes listed twice or more. Each is found once.
- **Support.** A box is found unsupported, once, exactly when one of its ends is neither at the
  bottom of its stack nor on the same end of a box.
- **Neighbors.** They are exactly the boxes in a box's tier that share a short bay with it and lie
  one box's width to the side. Odd rows are to starboard.
- **Lifting.** A list has every box that's over the wanted one or over another on the list, directly
  or by way of a hatch cover, and no other box. It names each once, and never before a higher one,
  so the deck comes before the hold, and each box is free when its turn comes.
- **A plan's moves.** The planner makes a move only when it can be done. No box is taken from or put
  under another box or a closed cover, no box stands on an open cover, and the stow never has an
  overlap or an unsupported box. Every cover is closed at the end. That the printed steps are just
  those moves, in that order, is only tested.
- **A plan's boxes.** Exactly the port's boxes are discharged, each once. Any other comes off only
  if it's in the way. It then sails once, with its own port, or else has a `no place` step.
- **Where a box goes back.** It keeps its bay and its level, and goes to the nearest row that has a
  place at that step. Its own row is the nearest, and a tie goes to the lower number. A row has a
  place if the box would be supported at its lowest free tier, with no box or closed cover above. A
  box gets `no place` only if no row has one at that step.
- **What's printed.** Unless output is lost, `describe` prints a line for each different code,
  `check` a line for each problem, and `lift` just its list.
- **Exit codes.** A file that's refused gives 2 and no output, and `lift` of a box that isn't listed
  gives 2. A write that fails gives 3, except to a closed pipe. Otherwise `check` and `lift` give 1
  if the stow has an overlap or an unsupported box. `lift` also gives 1 if it works a bay with an
  exposed row, or if the ship has covers and the wanted box or one on its list is uncovered. In
  every other case, they and `describe` give 0.
- **How a call ends.** `discharge` and `sail` print nothing and give 2 if no box has the port, or
  else 1 if the stow has a problem. Otherwise, unless output is lost, `discharge` prints a line for
  each step and then one more, and `sail` a line for each box that's on board or has no place. They
  then exit with 1 if a box has no place, if they work a bay with an exposed row, or if the ship has
  covers and an uncovered box comes out, and otherwise with 0.

In all of these, a cover is one that the profile gives. If one is forgotten, a list or a plan may
not work on the real ship, and there isn't always a warning (see "A missing cover").

The proofs stop there. The rest is only tested:
- **Input.** Tests check that the command line is read, that the files are read and split into
  lines, and that the right files go to the right command. They also check which names are ports,
  and which profiles are accepted. That last is proved of a line's numbers, but not of its spelling.
- **Wording.** Tests check what each line of output and each error says, including the codes, the
  ports, the covers' names, the totals, the line numbers and the "2nd tier" in it, and what `check`
  prints when it finds no problems.
- **Warnings.** Tests check what the warnings say, their order, and which box or row they name.
- **A plan's order.** Tests check which of the workable orders a plan takes, that it opens no cover
  without need, and the order of `sail`'s lines.
- **Waiting boxes.** Tests check that a box with no place in its own row waits for the others, and
  so never takes the place of one that could have kept its row. They also check the order in which
  the waiting boxes go back.

All five commands are also compared with a simple grid model, on generated ships and stows. Those
have stacks that begin at different tiers, a center row in only some bays, bulkheads, decks that
narrow over a cover, exposed rows, boxes that stand on two covers, boxes that are covered at only
one end and repeated codes, and a test checks that each of those comes up. The same goes for calls
with several sections, with boxes that go back lower or in another row, with places that are passed
over and with boxes that have no place. The model also says which `cover` lines should be refused.
The commands are run on the largest ship that six digits can number, too.

Three rules are checked at run time, with a panic if a bug broke them. A ship gets no stacks after
its first cover, only a box on board is asked for its neighbors, and only a place on the ship is
asked for its support or has a box put back in it.

## Working on it
src/main.stet is the command, and each other file in src/ begins by saying what it's for. The tests
in src/main.tests and src/commands/ run whole commands, on the ships in src/commands/fixtures.tests.
The scripts in test/ run the built program. NOTES.md has the rules that every change has to keep.
These two commands check the proofs and run all the tests:

    stet prove --thorough
    stet test --thorough --scripts
