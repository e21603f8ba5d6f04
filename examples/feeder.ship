# A small feeder with two hatches. Its hull narrows toward the bottom.
hold bays 01-07 rows 00-02 tiers 02-06
hold bays 01-07 rows 03-04 tiers 04-06
deck bays 01-07 rows 01-06 tiers 82-86
cover bays 01-03 from row 04 to row 03
cover bays 05-07 from row 04 to row 03
bulkhead bay 04
