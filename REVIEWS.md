# Reviews

## 2027-01-09, after Whole tons

I drove the built page in Chromium: typing, pasting, Import, Export, Undo, two tabs, full and damaged
storage, printing to A4, and 100 streams (9 s to search if dry, 21 s if wet). I also ran the rules on
some 40,000 made-up plants, dry and wet, with faults, exact readings, shut lines and shuffled rows, and on
6,000 tables with semicolons or tabs. Wherever I checked, machines added up and exact flows stayed put,
with Whole tons on or off. I found two bugs, and neither is in Whole tons.

Unless it says otherwise, each table below is imported under this first row:

    Stream,From,To,Flow t/h,Flow ±,P2O5 %,P2O5 ±,Product,Basis,Solids %,Solids ±,Ore density

### Bugs

**1. A shut line is balanced as if it ran, and sound assays are accused.** Here a spare washer is down,
with its last assays still typed, and the product is split between two belts that share one assay.

    Feed,Mine,Washer,1000,1%,24,0.3
    Sand,Washer,Box,627,1%,31,0.2
    Slimes,Washer,Pond,374,3%,12.3,0.3
    East,Box,Stock,,,30.8,0.2,yes
    West,Box,Stock,,,30.8,0.2,yes
    Spare feed,Washer,Spare,0
    Spare sand,Spare,Box,,,31
    Spare slimes,Spare,Pond,,,12

- **Right:** README.md says that a line that's shut carries nothing. So Spare sand and Spare slimes are
  deduced as 0, with a note, and their grades stay 31 and 12. Nothing is suspect, since 30.8 is within
  scatter of 31. The page does all that if West's grade is 31.2, with a recovery of 80.9%. By README.md's
  limit on equal assays, "No balance was found" would do too.
- **Seen:** "One of 4 readings is suspect", naming the grades of East, West, Spare sand and Spare slimes.
  Both spare grades are adjusted to 21.50 ± 0.35, by −9.50 and +9.50. Their flows are blank, and the
  recovery is "not determined". It's the same with Spare feed `exact`. If Spare sand goes to Washer
  instead, the shut line shows flows of 1.1 and −1.1.

**2. A table with semicolons and decimal commas can be cut at its commas.** Import this with no first row:

    Feed;Mine;Washer;1007,5;1%;24,1
    Sand;Washer;Stock;627,5;1%;31,2;;yes
    Slimes;Washer;Pond;374,2;3%;12,3

- **Right:** three streams at Washer, with a recovery of 80.9%, as when the commas are points. README.md
  allows `412,5`, and the page takes semicolons, and rows that leave off their last cells.
- **Seen:** "Found 3 streams." The first is then named `Feed;Mine;Washer;1007`, and runs from `5;1%;24`
  to `1`. No reading is kept, and "There's no machine to balance yet". With each grade's ± added (`0,3`,
  `0,2` and `0,3`), it's refused instead: "Line 2 has “2;yes” under Flow t/h". Tables with headings, or
  with rows all of one length, weren't cut this way.

### For the owner to decide

1. **Should two equal assays cost the whole sheet its balance?** The first five rows of bug 1 give "No
   balance was found", with every result blank. README.md gives that limit, but one sample for two belts
   is ordinary. With those two grades cleared, only East and West are blank, and the recovery is 80.9%.
2. **Should a tie be settled by which fault is possible?** In this plant, Pulp's meter reads 30% low. Four
   readings tie at 6.4 σ, but the page says only "Wash flow is suspect", and offers to set it aside. The
   others are passed over since the plant would be impossible without them. For Pulp flow, that's only
   scatter in Feed's water.

       Feed,Mine,Scrubber,31.9,2%,,,,wet
       Wash,Dam,Scrubber,101.6,5%,,,,water
       Pulp,Scrubber,Stock,76.2,5%,,,,m3,23.9,0.5

3. **Should Import say when it drops cells?** The Whole tons ticket's case 3, pasted without its first
   row, gives "Found 3 streams." and no warning. Its Basis and Solids % are dropped, so 500 m³/h of water
   is balanced as ore, and two sound meters are accused. Under Product, `oui` is dropped too.
4. **Should Import take an inch mark in pasted cells?** A tab-separated row named `Oversize +1/4"` gets the
   table refused, for "a quotation mark out of place". A paste into the table of streams takes such a name.
5. **May whole tons look inconsistent in the shift report?** A machine's total can be off by over a ton:
   feeds of 100.4, 200.4 and 150.4, with outlets of 120.4, 180.4 and a blank, give 450 for 451.2. And
   about one wet row in four misses by a ton, as when an exact 1000 wet t/h at 90.05% shows 901 of solids
   and 100 of water.
6. **Should a damaged list of replaced sheets get a notice?** With its saved text cut short, every earlier
   sheet vanishes from New without a word. README.md gives that limit.

Two limits that you've already kept still hold. A feed of 1000 ± 1%, with one outlet of 1005 ± 1% and two
blank ones, is called impossible, though that's only scatter. And a dead product meter that nothing
checks gives a recovery of 0.0% ± 0.0, under "Nothing is cross-checked".
