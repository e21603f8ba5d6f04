# Reviews
Each review describes the program as it was then. The owner has since settled all twelve questions.
Questions 1, 7 and 8, the first case of 4 and the narrowing deck of 11 led to the rules for covers
that README.md now gives. The rest are settled as the program stood.

## 2027-01-07, of f274448 (trying another row)
**No bug found.**

### What was tried
- All five commands against a new model, written outside the project, on 6,000 generated ships and
  16,486 port calls. They had uneven hulls, missing rows and covers, seams, bulkheads, and bays,
  rows and tiers up to the highest numbers. Of the waiting boxes, 2,633 changed rows, 2,643 had no
  place, and 671 passed over a place that was out of reach. Every plan, list and exit code agreed.
- The same calls with the build from before the ticket. Only its `no place` steps changed, so each
  box that had a place kept it.
- Odd files: byte order marks, UTF-16, bad UTF-8, control characters, bad ports, a 100 MB line, the
  same content twice, the two files swapped or cut short, folders, links, pipes, closed input and
  output, a full disk, and `sail` piped into itself.
- The largest ship, with up to 55,000 waiting hold boxes, and with no covers, 25 or 127,500. Each
  call took under half a second.

### For the owner to decide
None of these breaks a rule, but each could hurt a user. The first four use this ship:

    hold bays 01-03 rows 01-04 tiers 02-04
    deck bays 01-03 rows 01-04 tiers 82-84
    cover bays 01-03 from row 01 to row 03
    cover bays 01-03 from row 04 to row 02

1. **Should a plan warn when it puts a box where no cover is?** (Question 2 in NOTES.md.) Forget the
   last line, and discharge NLRTM from `010102:NLRTM 030102 020104:DEHAM 020482`. The plan says
   `put back 020104 at 020202` and exits with 0, though that's under the forgotten cover, which is
   closed and loaded. With the line, the box goes to 020302. This risk is new with the ticket.
2. **Should a plan lift more to reach a place?** (Question 1 in NOTES.md.) With
   `010102:NLRTM 030102 020104 010302`, it says `no place for 020104`, though the port side of the
   hold is empty. It warns, but doesn't say that opening a cover would help.
3. **Where two covers share a row, does each reach across all of it?** Give the deck rows 00-04, and
   let both covers end at row 00. Hold row 01 is wholly to starboard, but counts as under the port
   cover too. So `010302:NLRTM 030302 020304` gets `no place for 020304` beside an empty row 01, and
   `lift` of 020102 lists 020482. That's safe, but needless if the seam is on the centerline.
4. **Are the two silent cases of a forgotten cover still acceptable?** They were settled for `lift`,
   and whole plans now rest on them. Both exit with 0.
   - Give the hold rows 00-04, and forget the last line. The plan for `020002:NLRTM 020482` takes
     020002 from half under the closed port cover.
   - Cut examples/feeder.ship short after its `deck` line. The plan for NLRTM in examples/voyage.txt
     works the hold with no cover opened, and with 010482 still on the hatch.
5. **Should `sail` print a line that gets its list refused when it fails?** An empty list is sound,
   as was settled. So `sail` with the mistyped port NLRTN, piped into `check`, gives `sail`'s error
   but then `no problems in 0 boxes` and 0. Nor is a list noticed that's cut short just after a
   code, which loses the later boxes and that code's port.
6. **Should a file that isn't UTF-8 be refused?** No page gives the encoding, and bad bytes in a
   comment are ignored. So a Latin-1 file with NEL line ends, `# list\x85010002\x85020002\x85`, is
   one comment, and `check` says `no problems in 0 boxes` despite the overlap. In Windows text that
   byte is an ellipsis, so ending the line there could be wrong too.
7. **Should a one-row cover that's repeated, or lies within another, be refused?** A mistyped line
   such as `cover bays 01-03 from row 01 to row 01` is accepted, and a plan then opens, closes and
   counts a cover that doesn't exist.

## 2027-01-07, of b3047a2 (a second look, where the review above didn't go)
**No bug found.**

### What was tried
- Refusals: 30,000 profiles and lists with random typing mistakes and mixed line breaks, against a
  new model of what's refused. Every exit code, file name, line number and reason agreed.
- Whole voyages of up to eight ports, on 800 generated ships. All 964,473 printed steps of their
  6,366 calls were replayed on a grid. Each could be done, no cover was opened without need, and the
  totals were right. `sail` listed just what the steps left, though its input was shuffled.
- On 100 of those ships, the boxes set aside were just those that `lift` names, less the port's own,
  and swapping port and starboard gave the mirror image of each lifting list.
- The command line: missing, extra and misspelled arguments, `--`, odd codes and ports, 35 odd file
  names, an empty environment and a deleted working folder.
- Streams: a terminal and its hangup, a socket that's reset, non-blocking pipes, input a byte at a
  time, line breaks at buffer boundaries, a reader or writer that stalls for 75 seconds, signals, a
  limit on file size, and standard error closed or full.
- Awkward large input: all million codes, a full list on the wrong ship, a million repeats, a
  shuffled full ship with 132,450 covers, and staggered stacks that all wait. The slowest took 2 s.

### For the owner to decide
None of these breaks a rule, but each could hurt a user. Questions 1 to 7 above are still open.

8. **Should a profile be questioned when part of a hold has a cover and part has none?** Stacks take
   `rows 01-04` by number, so it's natural to write their cover as `from row 01 to row 04`. But that
   goes by position, and leaves out row 03. Write the covers of examples/feeder.ship that way, and
   load `020002:NLRTM 020382`. `lift` of 020002 lists nothing, and the plan opens the cover with
   020382 still on the real one. Both exit with 0, though hold row 03 now has no cover. Unlike in
   question 4, no line was forgotten.
9. **Should README.md say not to save `sail`'s list over its input?** It's "ready for the next
   port", but in `slots sail ship list NLRTM > list` the shell empties the file first. The list is
   lost, and the only message is `no box is for NLRTM`, with 2.
10. **Should a box's comment sail with it?** Comments are the only place for a container's number or
    a note on its cargo. On the sample ship, with the lines `020182:NLRTM` and
    `020184:DEHAM # reefer`, `sail` for NLRTM prints just `020182:DEHAM`. No page says that comments
    are dropped.
11. **Should a cover have to end at deck rows that all its bays have?** A hatch with no deck slots
    can't be given a cover (`bay 01 has no row 01 on deck`). If the ship has other covers, each plan
    for that hold then warns, and has no `open` step. And where the deck has rows 01-02 in bay 01
    and 01-04 in bay 03, `cover bays 01-03 from row 04 to row 03` is refused. If it's then narrowed
    to rows 02 and 01, or split by bay, `lift` of 010102 leaves 030382 on it and exits with 0.
12. **Should a waiting box leave a place that a later one needs?** With
    `deck bays 01-05 rows 01-04 tiers 82-84`, discharge NLRTM from
    `010182:NLRTM 030182 020184 030482:NLRTM 050482 040484 050382`. The tie sends 020184 to 020282,
    as the ticket says, and then there's `no place for 040484`. Both would fit, at 020382 and
    040282, with nothing more lifted. So `no place` doesn't always mean that a box has to stay.
