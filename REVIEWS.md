# Reviews

## 2027-01-07, at d18c211
One bug, and seven cases for the owner to decide.

### What was tried
All on the built command:
- 40,000 random warehouses of 3 to 90 slots, with double bookings, unknown measures, doubtful
  readings, outside places and logs, against a separate model written for this review. The moves,
  bookings, blocks, checks and exit codes all met it, and as few pallets as possible were on the floor.
- Odd files: line endings, encodings, quotes, ragged and blank rows, repeated headers and content,
  invisible and control characters, and the edges of numbers and times. Odd `--outside` names.
- Pipes, a link, a full or closed output, files cut short, and the CSV fed back in as a scan.
- Up to 100,000 slots: ordinary, shifted by a bay or a level, shuffled, and weighed in pounds.
- The 16 given cases, and README.md's two example reports. All match.

### Bug: a pallet is left in a slot that holds nothing, and the report says all is well

    slots.csv     slot,aisle,side,bay,level,max_height_mm,max_weight_kg
                  S1,A,L,1,1,0,0
                  S2,A,L,2,1,1900,1200
    records.csv   pallet,slot,height_mm,weight_kg
                  P1,S1,,
    scan.csv      slot,pallet
                  S1,P1
                  S2,EMPTY

**The right answer** is that P1 has to come out of S1, with exit code 1. README.md says "A limit of 0
holds nothing", so any pallet is known to be too much for S1, measured or not, and rule 5 in NOTES.md
leaves no pallet in such a slot. That's how a damaged slot would be closed.

**The program** prints `To do: 0 moves, 0 corrections, 0 slots to block, 0 checks.` and exits with 0.
It does the same if just the weight limit is 0 and P1 has a height but no weight. With `P1,S1,1,1`, it
does move P1. (The question that the owner settled about a limit of 0 spoke only of measured pallets.)

### For the owner to decide
Each of these was seen, and could hurt a user, but may be what's wanted.

1. **Should a pallet that's booked in quarantine be rebooked without a check?** With
   `--outside QUARANTINE`, P1 booked there and read in S1 gives `unbook,QUARANTINE,P1,` and
   `book,S1,P1,`, and no check. Posting that may release held stock. It's the first open question in
   NOTES.md.
2. **Should a second `--movements` be refused?** `--movements a.csv --movements b.csv` drops a.csv
   without a word, though `--outside` can be repeated. With P1 read in S3 at 09:00, moved to S2 at 09:10
   in a.csv, and rightly booked in S2, it rebooks P1 to S3 and blocks S2.
3. **Should a rescan hide that the wrong pallet may have been shipped?** S1 is read as the unrecorded P9
   at 09:00, and the log takes P1 from S1 to DOCK at 09:30. That gives a Rescan check. Add a reading of
   S1 as `EMPTY` at 10:00, and there's nothing to do, though P9 is gone. The ticket's rules say so.
4. **Should an unmeasured pallet in its recorded slot be listed for measuring?** It isn't, so a count
   can exit with 0 although nobody knows whether that slot can bear it.
5. **Should a lost pallet be reported again?** Once its correction to no location is posted, later
   counts say nothing of it and exit with 0, even if they cover every slot.
6. **Is README.md's warning enough for a cut export or a clock change?** Records that end in
   `P1,S2,1200,9`, cut from 900 kg, rebook P1 in a 600 kg slot. A movement logged at 02:10, after a reading
   at 02:50 and the end of summer time, has its right booking undone. Neither gives a warning.
7. **Do any sites have hundreds of sizes of slot?** Then a whole warehouse that's one bay out can be
   slow, as well as the shuffled ones that README.md names. With pallets within 100 mm and 100 kg of
   their own slots' limits, it took about a minute for 100,000 full slots of 300 sizes, and over four
   minutes for 20,000 slots that all differ and are 98% full. With five sizes, or with 2% of the pallets
   misplaced, 100,000 slots took under 3 seconds.

## 2027-01-07, second review, at 6291645
One new bug, and six more cases for the owner. The code hasn't changed since the review above, so its
bug and its cases still stand.

### What was tried
All on the built command, and aimed at what the review above left out:
- Which pallet gets which slot, and which goes to the floor, on 20,000 random warehouses of 3 to 300
  slots. That found the bug. In all of them, the moves could be made, "makes room" was said of just
  the safe pallets, shuffling the records and the scan gave the same lines, and a second count after
  posting the CSV had nothing to do.
- The command line: empty, missing, joined and mistyped options, `-`, a folder, odd and long paths,
  and one file given in place of another.
- Line numbers after cells of several lines, blank and repeated column names, thousands separators,
  and labels that need quotes in the CSV.
- Logs that don't match the records or the day, and doubtful readings of overloaded pallets.
- 100,000 slots with one label booked or read everywhere, one slot booked or read for every pallet,
  ten passes of the scan, one run of 99,999, 20,000 `--outside` names, or a million movements. Each
  took under 3 seconds. With limits lowered so that up to 47,500 pallets move, it took 3 to 11.

### Bug: a pallet goes to the floor while its recorded slot is cleared for another

    slots.csv     slot,aisle,side,bay,level,max_height_mm,max_weight_kg
                  S1,A,L,1,2,1900,600
                  S2,A,L,2,2,1900,600
                  S3,A,L,2,1,1900,1200
    records.csv   pallet,slot,height_mm,weight_kg
                  P1,S1,1200,900
                  P2,S3,1200,900
                  P3,S2,1200,500
    scan.csv      slot,pallet
                  S1,P1
                  S2,P2
                  S3,P3

P2 and P3 are swapped. P1 and P2 are both too heavy where they stand, and only S3 can hold either.

**The right answer** is to swap P2 and P3 back, and take P1 to the floor, with P1's as the only
correction. Once P3 makes room, both want S3, and NOTES.md says "If two pallets want the same free
slot, one that's booked there gets it". The order of the slots file should only count after that.

**The program** gives S3 to P1, and takes P2's booking away:

    1.  P2  from S2  to the floor  too heavy (900 kg, limit 600 kg); no free slot is known to hold it
    2.  P3  from S3  to S2         makes room
    3.  P1  from S1  to S3         too heavy (900 kg, limit 600 kg)

    P1  from S1  to S3           once it has been moved
    P2  from S3  to no location  once it has been moved

It does give S3 to P2 if the slots file's rows are reversed, if S3 is read as `EMPTY`, or if P3 is too
tall for S3. This happened in 1,070 of the random warehouses, which were crowded on purpose, and only
where a safe pallet had stood in the recorded slot. The harm is small: nothing is unsafe, and no more
pallets end on the floor, but the wrong one does, and the office has an extra correction.

### For the owner to decide
Each of these was seen, and could hurt a user, but may be what's wanted. The numbers go on from above.

8. **Should a scan that proves nothing exit with 0?** The records have `slot` and `pallet` columns, so
   `slots.csv records.csv records.csv` is accepted. On example/, it says that the scan shows 11 of 16
   slots and that there's nothing to do. A scan with only its header exits with 0 too.
9. **Should a rescan say that the slot may be overloaded?** P1, of 900 kg and booked in S3, is read in
   two 600 kg slots. It's overloaded in either, but the checks are an ordinary Rescan and Find, and
   `--show drivers` prints "No pallet has to move." Only a booking gets the "too heavy" check.
10. **Should records or a log from the wrong time be noticed?** The log takes P1 from S1 to S2 at 09:10,
    but the records were exported earlier and still say S1. With S2 read as `EMPTY` at 09:00 and S1 at
    09:20, P1 is corrected to no location, though the log's last row for it shows that the records are
    behind. Yesterday's log is accepted too, and then a pallet that was properly moved today is
    rebooked where it was. README.md asks for matching files, but neither case gives a warning.
11. **Should a movement hide that a slot was read in two ways?** S1 is read as the unrecorded P9 at
    08:59 and as P1 at 09:00, and the log ships P1 from S1 at 09:10. There's nothing to do, and P9 is
    never mentioned. NOTES.md judges such a slot by its latest reading, though elsewhere "the last
    reading doesn't win".
12. **Should `--show csv` say that it left checks out?** With 900 kg booked in an unscanned 600 kg slot,
    it prints just the header. Only the exit code of 1 shows that there's more, and any correction
    would give that too. A site that only imports the CSV never sees a check.
13. **Could an export write 1,100 kg as `1.100`?** That's read as 1.1 kg, and the pallet is rebooked in
    a 600 kg slot with no warning. `"1,100"` is refused, as is a height of `2.000`.
