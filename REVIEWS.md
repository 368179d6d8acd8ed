# Reviews

## 2027-01-07, at d18c211
One bug, and seven cases for the owner to decide.

### What was tried
All on the built command:
- 40,000 random warehouses of 3 to 90 slots, with double bookings, unknown measures, doubtful
  readings, outside places and logs, against a separate model written for this review. The moves,
  bookings, blocks, checks and exit codes all met it, and as few pallets as possible were on the floor.
- Odd files: line endings, encodings, quotes, ragged and blank rows, repeated headers and content,
  invisible and control characters, and the edges of numbers and times. Odd `--outside` names.
- Pipes, a link, a full or closed output, files cut short, and the CSV fed back in as a scan.
- Up to 100,000 slots: ordinary, shifted by a bay or a level, shuffled, and weighed in pounds.
- The 16 given cases, and README.md's two example reports. All match.

### Bug: a pallet is left in a slot that holds nothing, and the report says all is well

    slots.csv     slot,aisle,side,bay,level,max_height_mm,max_weight_kg
                  S1,A,L,1,1,0,0
                  S2,A,L,2,1,1900,1200
    records.csv   pallet,slot,height_mm,weight_kg
                  P1,S1,,
    scan.csv      slot,pallet
                  S1,P1
                  S2,EMPTY

**The right answer** is that P1 has to come out of S1, with exit code 1. README.md says "A limit of 0
holds nothing", so any pallet is known to be too much for S1, measured or not, and rule 5 in NOTES.md
leaves no pallet in such a slot. That's how a damaged slot would be closed.

**The program** prints `To do: 0 moves, 0 corrections, 0 slots to block, 0 checks.` and exits with 0.
It does the same if just the weight limit is 0 and P1 has a height but no weight. With `P1,S1,1,1`, it
does move P1. (The question that the owner settled about a limit of 0 spoke only of measured pallets.)

### For the owner to decide
Each of these was seen, and could hurt a user, but may be what's wanted.

1. **Should a pallet that's booked in quarantine be rebooked without a check?** With
   `--outside QUARANTINE`, P1 booked there and read in S1 gives `unbook,QUARANTINE,P1,` and
   `book,S1,P1,`, and no check. Posting that may release held stock. It's the first open question in
   NOTES.md.
2. **Should a second `--movements` be refused?** `--movements a.csv --movements b.csv` drops a.csv
   without a word, though `--outside` can be repeated. With P1 read in S3 at 09:00, moved to S2 at 09:10
   in a.csv, and rightly booked in S2, it rebooks P1 to S3 and blocks S2.
3. **Should a rescan hide that the wrong pallet may have been shipped?** S1 is read as the unrecorded P9
   at 09:00, and the log takes P1 from S1 to DOCK at 09:30. That gives a Rescan check. Add a reading of
   S1 as `EMPTY` at 10:00, and there's nothing to do, though P9 is gone. The ticket's rules say so.
4. **Should an unmeasured pallet in its recorded slot be listed for measuring?** It isn't, so a count
   can exit with 0 although nobody knows whether that slot can bear it.
5. **Should a lost pallet be reported again?** Once its correction to no location is posted, later
   counts say nothing of it and exit with 0, even if they cover every slot.
6. **Is README.md's warning enough for a cut export or a clock change?** Records that end in
   `P1,S2,1200,9`, cut from 900 kg, rebook P1 in a 600 kg slot. A movement logged at 02:10, after a reading
   at 02:50 and the end of summer time, has its right booking undone. Neither gives a warning.
7. **Do any sites have hundreds of sizes of slot?** Then a whole warehouse that's one bay out can be
   slow, as well as the shuffled ones that README.md names. With pallets within 100 mm and 100 kg of
   their own slots' limits, it took about a minute for 100,000 full slots of 300 sizes, and over four
   minutes for 20,000 slots that all differ and are 98% full. With five sizes, or with 2% of the pallets
   misplaced, 100,000 slots took under 3 seconds.
