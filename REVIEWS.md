# Reviews

## 2027-01-09, after Whole tons

I drove the built page in Chromium: typing, pasting, Import, Export, Undo, two tabs, full and damaged
storage, printing to A4, and 100 streams (9 s to search if dry, 21 s if wet). I also ran the rules on
some 40,000 made-up plants, dry and wet, with faults, exact readings, shut lines and shuffled rows, and on
6,000 tables with semicolons or tabs. Wherever I checked, machines added up and exact flows stayed put,
with Whole tons on or off. I found two bugs, and neither is in Whole tons.

Unless it says otherwise, each table below is imported under this first row:

    Stream,From,To,Flow t/h,Flow ±,P2O5 %,P2O5 ±,Product,Basis,Solids %,Solids ±,Ore density

### Bugs

**1. A shut line is balanced as if it ran, and sound assays are accused.** Here a spare washer is down,
with its last assays still typed, and the product is split between two belts that share one assay.

    Feed,Mine,Washer,1000,1%,24,0.3
    Sand,Washer,Box,627,1%,31,0.2
    Slimes,Washer,Pond,374,3%,12.3,0.3
    East,Box,Stock,,,30.8,0.2,yes
    West,Box,Stock,,,30.8,0.2,yes
    Spare feed,Washer,Spare,0
    Spare sand,Spare,Box,,,31
    Spare slimes,Spare,Pond,,,12

- **Right:** README.md says that a line that's shut carries nothing. So Spare sand and Spare slimes are
  deduced as 0, with a note, and their grades stay 31 and 12. Nothing is suspect, since 30.8 is within
  scatter of 31. The page does all that if West's grade is 31.2, with a recovery of 80.9%. By README.md's
  limit on equal assays, "No balance was found" would do too.
- **Seen:** "One of 4 readings is suspect", naming the grades of East, West, Spare sand and Spare slimes.
  Both spare grades are adjusted to 21.50 ± 0.35, by −9.50 and +9.50. Their flows are blank, and the
  recovery is "not determined". It's the same with Spare feed `exact`. If Spare sand goes to Washer
  instead, the shut line shows flows of 1.1 and −1.1.

**2. A table with semicolons and decimal commas can be cut at its commas.** Import this with no first row:

    Feed;Mine;Washer;1007,5;1%;24,1
    Sand;Washer;Stock;627,5;1%;31,2;;yes
    Slimes;Washer;Pond;374,2;3%;12,3

- **Right:** three streams at Washer, with a recovery of 80.9%, as when the commas are points. README.md
  allows `412,5`, and the page takes semicolons, and rows that leave off their last cells.
- **Seen:** "Found 3 streams." The first is then named `Feed;Mine;Washer;1007`, and runs from `5;1%;24`
  to `1`. No reading is kept, and "There's no machine to balance yet". With each grade's ± added (`0,3`,
  `0,2` and `0,3`), it's refused instead: "Line 2 has “2;yes” under Flow t/h". Tables with headings, or
  with rows all of one length, weren't cut this way.

### For the owner to decide

1. **Should two equal assays cost the whole sheet its balance?** The first five rows of bug 1 give "No
   balance was found", with every result blank. README.md gives that limit, but one sample for two belts
   is ordinary. With those two grades cleared, only East and West are blank, and the recovery is 80.9%.
2. **Should a tie be settled by which fault is possible?** In this plant, Pulp's meter reads 30% low. Four
   readings tie at 6.4 σ, but the page says only "Wash flow is suspect", and offers to set it aside. The
   others are passed over since the plant would be impossible without them. For Pulp flow, that's only
   scatter in Feed's water.

       Feed,Mine,Scrubber,31.9,2%,,,,wet
       Wash,Dam,Scrubber,101.6,5%,,,,water
       Pulp,Scrubber,Stock,76.2,5%,,,,m3,23.9,0.5

3. **Should Import say when it drops cells?** The Whole tons ticket's case 3, pasted without its first
   row, gives "Found 3 streams." and no warning. Its Basis and Solids % are dropped, so 500 m³/h of water
   is balanced as ore, and two sound meters are accused. Under Product, `oui` is dropped too.
4. **Should Import take an inch mark in pasted cells?** A tab-separated row named `Oversize +1/4"` gets the
   table refused, for "a quotation mark out of place". A paste into the table of streams takes such a name.
5. **May whole tons look inconsistent in the shift report?** A machine's total can be off by over a ton:
   feeds of 100.4, 200.4 and 150.4, with outlets of 120.4, 180.4 and a blank, give 450 for 451.2. And
   about one wet row in four misses by a ton, as when an exact 1000 wet t/h at 90.05% shows 901 of solids
   and 100 of water.
6. **Should a damaged list of replaced sheets get a notice?** With its saved text cut short, every earlier
   sheet vanishes from New without a word. README.md gives that limit.

Two limits that you've already kept still hold. A feed of 1000 ± 1%, with one outlet of 1005 ± 1% and two
blank ones, is called impossible, though that's only scatter. And a dead product meter that nothing
checks gives a recovery of 0.0% ± 0.0, under "Nothing is cross-checked".

## 2027-01-09, a second look

The last review's two bugs and six questions still stand. This time I ran the rules on over 70,000 plants
made of separators, splitters, thickeners and recycles, dry and wet, with readings rounded as a lab rounds
them, so that some are equal by chance. Some had a dead meter or a slipped zero. I compared the flows, the
± and the suspects with the truth.

In Chromium I tried Undo, Remove and Export in the middle of an edit, pastes with blank or uneven rows,
French numbers, long and Arabic names, a phone's width, dark mode, and printing 91 streams. I also timed
100 streams with a conflict or equal assays, and the page never froze for over 3 s. None of that lost data.

I found three bugs, and saw each in the built page. The tables go under the same first row as above.

### Bugs

**1. Two readings that are equal by chance can empty a running line, with a ± of 0.0 and a green verdict.**
Here a box splits the feed between two unmetered lines, and all four assays are within scatter.

    Feed,Mine,Box,1000,1%,24.3,0.3
    East,Box,Stock,,,24.3,0.3,yes
    West,Box,Mill,,,23.9,0.3
    Ground,Mill,Silo,,,24.1,0.3

- **Right:** the split is blank, or has a ± of over 1,000 t/h. With all four grades at 24.15, none has moved
  by a whole deviation, and any split balances. With East at 24.2, the page itself gives West ± 2755.7.
  README.md says that equal assays deduce nothing that unequal ones wouldn't.
- **Seen:** "The readings agree", with no note. West and Ground are deduced as 0.0 ± 0.0, East is
  1000.0 ± 10.0, and the recovery is **100.0% ± 0.0**. West and Ground keep two grades, though they're one
  ore. With fresh scatter on the four assays, West was 0.0 ± 0.0 in 106 of 3,000 sheets.

Two equal meters do it too, and can hide a faulty assay:

    Feed,Mine,Screen,1000,2%
    Sand,Screen,Stock,1000,2%,,,yes
    Oversize,Screen,Crusher,,,12,0.3
    Crushed,Crusher,Dump,,,22.3,0.3

- **Right:** Oversize is 0 ± 28, and its grade and Crushed's are suspect. The page says so with Feed at 1001.
- **Seen:** "The readings agree". Oversize is 0.0 ± 0.0, and the mass yield is 100.0% ± 0.0.

**2. A dead meter can be let off, and the one sound meter accused alone.** Here Feed's meter reads 0. With
1000 in its place, the readings agree.

    Feed,Mine,Washer,0,1%,24,0.3
    Sand,Washer,Filter,,,31,0.2
    Slimes,Washer,Pond,,,12.3,0.3
    Cake,Filter,Stock,627,1%,30.5,0.2,yes

- **Right:** Feed flow is named, alone or with Cake flow. README.md says that a 0 may be a dead meter, and
  that readings that can't be told apart are named together. The page names both if Feed reads 0.1, or if
  Cake's grade is 30.7. With Feed flow set aside, the readings agree, and the recovery is 81.2%.
- **Seen:** "Cake flow is suspect. It reads 627 t/h, where the other readings say 0.000 ± 0.000 t/h.
  Without it, they agree." The verdict never mentions Feed, and its button leaves every flow at 0. With
  fresh scatter on the four assays, Cake was accused alone in 92 of 1,000 sheets.

**3. Equal assays can get the wrong advice.** This is rare: 2 of 8,000 sound plants.

    S0,Mine,M0,420,2%,22.1,0.5
    S1,M0,M1,374,3%,24.6,0.5
    S2,M0,M1,45.3,5%,9.2,0.5
    S3,M1,M4,317,5%,23.8,0.2
    S4,M1,M2,93.5,2%,17.4,0.5
    S5,M2,M3,,,16.9,0.3
    S6,M2,M4,,,17.8,0.2
    S7,M3,Out0,29.2,2%,17.2,0.2
    S8,M4,Out1,,,22.7,0.5,yes
    S9,M4,Out2,,,22.7,0.3,yes

- **Right:** README.md says that where equal assays leave no balance, the page says which flows to measure.
  Those are S8 and S9. With S9's grade at 22.9, the readings agree.
- **Seen:** "No balance was found", with no stream named. It says to "Look for a reading or an uncertainty
  that's far out of scale with the rest", and there's none.

### For the owner to decide

1. **Should a reading be accused alone if the others say that it's below zero?** Here East was typed as
   2500 for 250. The page says "West flow is suspect. It reads 124 t/h, where the other readings say
   -2125.5 ± 50.1 t/h. Without it, they agree." Its button then gives "This balance is impossible". Both
   flows are listed at 44.9 σ, but East is over 2 behind in a misfit of 2,015. So this keeps README.md's
   rule, but I'd change the rule.

       Feed,Mine,Washer,1007,1%,24,0.3
       Sand,Washer,Stock,627,1%,31,0.2,yes
       Slimes,Washer,Box,374,1%,12.3,0.3
       East,Box,Pond,2500,2%,12.8,0.2
       West,Box,Dam,124,1%,12.8,0.2

2. **Should Import say that it skips a row of units?** With `,,,t/h,%,%,points` under the headings, a Flow ±
   of `1` is taken as 1 t/h and not 1%, and the dialog says only "Found 3 streams." Flows of 1012, 627 and
   370, with a ± of 1, 1 and 3, then have all three meters accused. As percentages, they agree.
3. **Should the arrow keys end an edit, as in a spreadsheet?** Typing `1010`, Down, `630` and Enter leaves
   1010630 in the first cell.
4. **Should long names be shown in full?** On a screen 1,400 pixels wide, Primary cyclone feed, underflow
   and overflow look alike in the table of streams and the flowsheet. The list of readings cuts off "flow"
   and "grade", beside Set aside. The flowsheet keeps about seven letters of a long Arabic name.

README.md's limit on a meter that reads tenfold holds even for one machine. Take a feed of 1209 ± 5% at
21.1 ± 0.2, a product of 9430 ± 5% at 23.5 ± 0.3, and unmetered slimes at 9.7 ± 0.5. The page gives slimes of
−7873.9 and a misfit of 542, where moving the product alone would give 320. It does name both meters.
