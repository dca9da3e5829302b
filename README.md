# Washing Plant Mass Balance

At a phosphate washing plant, the tons measured going into a machine never equal the tons measured
coming out. This web page makes a plant's flows, grades and water balance, with the smallest
believable adjustments. It fills in what can be deduced, reports how much phosphate (P₂O₅) is
recovered, and points to an instrument that may be faulty.

It has no server, and saves your sheet in the browser. It's written in Stet, whose pages are
experimental, and has only been tried in Chromium.

## Start the page

Run `stet run --watch`, and open http://127.0.0.1:8080. You'll see a made-up washing line with one
faulty meter. `stet release` writes the site to site/dist.

## Balance a plant

1. Choose **New** for a blank sheet, an example, or one of the last ten that were replaced.
2. Type a row for each stream, or paste cells, or **Import** a CSV file. Say where the stream comes
   from and goes to. A place that ore both enters and leaves is a *machine*, and so is one that
   water enters and leaves, if no ore meets it.
3. Type the flows and grades that were measured, and leave the rest blank. Each one is a *reading*.
4. Give each reading its ±, which is one standard *deviation*. That's `2%` or `5` t/h for a flow,
   `0.3` points for a grade, or `exact` for a reading that mustn't move. Left blank, they're 5% and
   0.5.
5. If a flow isn't dry, give its **Basis** in the second table: `wet` t/h, `m3` an hour of pulp, or
   `water` for a *water line*, which carries no ore. **Solids %** is a reading too, and is typed as
   a grade is, with a ± of 1 if that's blank. **Ore density** is above 1 and up to 10 t/m³, and 2.8
   if blank.
6. Tick the outlets that count as product. The *headlines* at the top then give the recovery, the
   mass yield, the product and feed grades, and with a water line, Water taken in.
7. Read the *verdict* beside them. If a reading is suspect, correct it or **set it aside**. It then
   stays in its cell, but the balance goes without it.
8. Tick **Whole tons** to show, print and export the flows without decimals.

### An example

Choose **Import**, paste this table, and choose **Use this table**.

    Stream,From,To,Flow t/h,Flow ±,P2O5 %,P2O5 ±,Product
    Feed,Mine,Washer,1012,1%,24,0.3
    Sand,Washer,Stock,630,1%,31,0.2,yes
    Slimes,Washer,Pond,483,3%,12.3,0.3

The meters say that 1012 t/h enter the washer and 1113 leave it. The grades tell which one is wrong:

> **Slimes flow is suspect**
>
> It reads 483 t/h, where the other readings say 381.2 ± 10.8 t/h. Without it, they agree.

Choose **Set it aside**. The verdict becomes "The readings agree", and the recovery goes from 78.8%
to 80.6%.

| Stream | Typed t/h | Balanced at first | With Slimes flow set aside |
|-|-|-|-|
| Feed | 1012 | 1038.9 ± 8.4 | 1011.5 ± 9.6 |
| Sand | 630 | 620.9 ± 5.8 | 630.3 ± 6.0 |
| Slimes | 483 | 418.0 ± 8.7 | 381.2 ± 10.8 |

## What's proved, and what's only tested

`stet prove` runs the proofs, which hold for every sheet. `stet test` runs the tests, some in
Chromium, on answers worked out by hand and on made-up plants whose true flows are known.

The figures come from a least-squares *fit*, which looks for the least *misfit*: the sum of the
squared adjustments, counted in deviations. **It's only tested that a sound sheet gets a balance,
that each reading is weighed by its ±, that the adjustments are the smallest, and that each balanced
± is right.** But the rounded figures are **checked on every balance**, and if they fail, the page
says "No balance was found". It's proved that no balance skips those checks. So the proofs say that
the figures add up and agree, and not that they're the right ones.

Every proof stops at the text that the page is given to draw, and says nothing of a crash. The
drawing is only tested. The sums and the exact readings are proved all the way from the typed cells,
with Whole tons on or off. "The last digit" is the last one shown.

**What enters each machine equals what leaves, or the conflict is reported.** A *conflict* is
between readings that mustn't move.
- *Proved:* The machines are just the places in step 2. If none of a machine's flows is blank, in
  and out agree to the last digit, for solids, P₂O₅ and, with a water line, water. Otherwise some
  values for the blanks would balance, though perhaps below zero. A machine's totals in and out are
  equal, unless one is blank. A plant with a machine and no balance gets a red verdict.
- *Only tested:* Names are matched, and a conflict is told from "No balance was found" and names the
  right readings.

**Readings marked exact never move, and any other can be set aside.**
- *Proved:* A balance shows an exact reading as the number that was typed, on its own basis, even if
  it was set aside. No other is labeled "exact". Every reading goes to the fit unless it's set
  aside, and setting one aside changes no other. The list of readings has all that went to the fit,
  and offers to set aside any that isn't exact. Left out of all this are a row whose From and To
  don't differ, and a water line's grade and Solids %.
- *Only tested:* A cell's text is read correctly, a flow of 0 stays at 0, and the list, messages and
  buttons appear when they should.

**Typed values stay unchanged beside adjusted ones.**
- *Proved:* Each row has its stream's typed text and checked figures. Setting aside, ticking, and
  adding, removing or retyping another stream don't change that text.
- *Only tested:* Saving, Undo and CSV keep it. An import drops no stream, and reads no known
  heading's column as another. A replaced or damaged sheet can be got back.

**A stream that the measurements can't determine stays blank.**
- *Proved:* A balanced cell of solids, P₂O₅ or water is empty just if the fit marks it as
  undetermined. A grade or a Solids % is empty if it was neither read nor determined.
- *Only tested:* The fit marks the right ones, wet flows and volumes too, as exact arithmetic
  confirms on thousands of made-up plants. A flow has no ± only if exact readings, meters at 0 or
  the routes fix it.

**The figures agree with each other.**
- *Proved:* Where no flow that they rest on is blank, grades, Solids %, headlines and outlets'
  shares are what those flows give, but for one in each figure's last digit. A wet flow or a volume
  is what the row's solids and water come to, if shown, within three in their last digit. A water
  line has no solids or P₂O₅, and a flow that's fixed at 0 has no solids or water, on any basis.
- *Only tested:* A headline is there when it can be known. One that rests on blank flows gets only a
  looser check.

**An impossible balance is reported, and not corrected.** Machines are *short* if their blank
streams would have to carry less than nothing. They have a *bad blend* if those could carry the
solids or the P₂O₅, but not both. They're *overloaded* if a wet flow or a volume is too small for
its solids and water.
- *Proved:* The final verdict warns if the page finds any of those, if a flow or Water taken in
  shows below zero, or if a balanced percentage shows outside 0% to 100%. It may name a suspect, and
  not say "impossible". Machines are called short only if no blank flows of zero or more would
  balance the figures shown with Whole tons off.
- *Only tested:* All short machines are found, and each one named has a part in the gap. Bad blends
  and overloads are found, and never where figures within two deviations would balance. The notes
  give the cause.

**The suspect is the likeliest faulty reading.** A reading *explains the disagreement* if it's two
deviations or more from what the others say, and without it they agree and the plant is possible,
but for solids or water below zero that scatter may explain. If one does, those that leave an
impossible plant are out of the running.
- *Proved:* The search for a suspect has no result until it has dropped each reading of the current
  plant in turn. The list puts first the one whose absence most lowers the misfit. A suspect leaves
  a balance, and is in the running. If any are named, they include every meter at 0 that explains
  the disagreement. The rest lower the misfit to within 2 of the best in the running, and every such
  reading that leaves a possible plant is named.
- *Only tested:* Tests alone cover each misfit, whether the others agree, most of what's judged
  possible, which meters are at 0, when to accuse, edits during the search, and the verdict's words.

**Whole tons changes only how flows are shown.**
- *Proved:* With it off, the figures are the balance's own. With it on, grades and Solids % are the
  same, the same flows are blank, and the headlines still agree with the flows. Each stream's flow
  moves by less than one unit, and none shows below zero without a warning.
- *Only tested:* Flows do become whole when they can, and the other rules for Whole tons below are
  kept.

## The rules

### Typing and saving

- **Ambiguous entries are refused,** such as `1,250`, or a `%` on a grade's ±. `412,5` is fine.
- **Names are matched** without their case, accents, extra spaces or invisible marks.
- **A saved sheet that can't be read** gives way to the first example, and a notice offers its text
  as a download, unchanged. That outlasts edits and reloads until it's dismissed, which deletes the
  text. A second damaged sheet gets its own download.

### The balance

- **Solids, P₂O₅ and water are fitted together,** each reading in its own unit. So assays alone can
  give a split.
- **Flows are rounded up or down so that they add up,** and one may not be the nearest digit.
- **A figure whose deviation is over ten times its scale is left blank.** But an assay that the fit
  can't judge is shown as it was read, unless the stream's own flows contradict it.
- **A machine's gap as read is in dry solids,** by each stream's own flow and Solids %. It's blank
  if one of those is missing, or if only water meets the machine.

### Flows of 0

- **A flow of 0 is held at 0 but isn't exact,** if its ± is blank or a percentage above zero. It may
  be a shut valve or a dead meter, so it's labeled "held" and can be set aside. A conflict that it's
  part of says so, and offers that. With `exact`, `0` or `0%` it's exact, and with a ± in tons it's
  adjusted.
- **A line that's shut carries nothing.** If flows of 0 cut streams off from every feed or every
  outlet, they're deduced as 0, and a note says so. If a meter reads one of them above 0, or it's
  part of a loop, whichever fits better is kept.
- **A line that's shut to ore may still carry water.** If such a stream has a Solids % above 0, it's
  taken to be empty where that fits better.

### Equal readings

- **Equal assays deduce nothing that unequal ones wouldn't.** So the mix of two unmetered feeds has
  no grade, even if both read 25%.
- **Readings that are equal by chance give what they'd give a last digit apart.** If they leave no
  flow for a line that isn't shut, it shows 0 with its usual ±, or a blank, and its assays are still
  compared. A grade that wasn't read may be blank there.
- **One sample for two belts leaves their split blank,** and the rest is balanced as if they had no
  assay. Their grades stay as they were read, and are a bad blend if they're too far from the ore
  that the belts share.

### Wet readings and water

- **Balanced t/h, grades, shares and headlines are on dry solids,** and no moisture is ever assumed.
  Pulp's volume is its water plus its solids over the ore's density, which is never adjusted.
- **A water line is no feed or product,** and shows no grade or Solids %. One that's typed on it
  stays typed, with a note.
- **Water is balanced only on a sheet with a water line** whose From and To differ. Otherwise a
  stream's water follows from its own solids and readings.
- **A pond that ore only enters is an outlet,** even if it returns water.
- **Water taken in** is the water lines that don't come from a machine, in m³ per dry ton of
  product.
- **A Solids % is named like "Pulp solids".** A flow, and what the others say of it, are in its
  meter's unit. A flow that's set aside comes back if its Basis is retyped.
- **A sheet with every flow dry and no Solids % shows no water figures.** Its second table stays
  folded away until it's asked for, or one of its cells is filled.

### Impossible balances

- **Scatter may explain solids that are below zero** by no more than two of their shown deviations.
  The note then says so, and that measuring that flow well would settle it.
- **Only the plainest clues get a note.** Those are streams and short machines, or failing them
  overloads, then headlines and shares, and last bad blends.
- **Machines can be short of solids, P₂O₅ or water,** however many they are. The gap has to be there
  both before and after rounding. Nothing is allowed for scatter, so a sound plant can be called
  short.
- **A blend is bad only if two deviations can't mend it,** as with a feed at 33% and three unmetered
  outlets at 30%, 10% and 5%. Water plays no part. The note names all the machines that those blank
  streams join.
  - Each flow and grade that's shown at them may be off by two of its shown deviations, unless it's
    exact or held. No figure changes for that leeway.
  - Flows stay zero or more, and grades within 0% to 100%. Where no flow shows above 0, some ore has
    to enter.
  - A stream's P₂O₅ is whatever its flow and grade then multiply to. If either is blank, it's within
    two deviations of the P₂O₅ shown.
  - A smaller miss passes, as may one of about the last digit more for each stream that shows a
    flow.
- **An overload has to survive two deviations** of each flow that's shown at its machines, as when a
  belt that weighs 1090 wet gives 1200 dry.

### Suspects

- **A reading is accused** if the total misfit, or the worst reading's share of it, fails a 5% test.
  Readings that can't be told apart are named together, but if there are over six, the verdict names
  five and counts the rest. An exact one can be named, but not set aside.
- **Every reading is listed,** once the search ends or if no balance is found. One without which
  there's no balance says so, and can still be set aside.

### Whole tons

- **It rounds the balanced solids, P₂O₅, water, wet flows and volumes,** in both tables of streams,
  the flowsheet's labels, the machines, the outlets, print and Export. Typed cells, percentages, the
  headlines, the verdict, its notes, the list of readings and a flowsheet that's drawn as read don't
  change.
- **Flows still add up,** so 100 split three ways is 33, 33 and 34. A machine's total is their sum,
  and can be over a ton from its usual one.
- **An exact flow is never rounded.** If it's dry or a water line, and isn't whole, every flow keeps
  its decimals. If it's wet or a volume, only its own figure does. A line beside the checkbox names
  the reading, and is printed too. Decimals also stay, and that line says so, if whole figures fail
  the checks.
- **A flow's ± is rounded up** from its full value, so 0.02 is 1, and 8.03 is 9 though it usually
  shows as 8.0. It's 0 only where there's none, as for a flow that's deduced from exact ones.
- **An adjustment is the whole figure less the reading.** That and a gap as read go to the nearest
  whole number, but a reading of 412.5 that shows as 413 is adjusted by 0. A zero has no sign.
- **The balance is judged on its usual digits.** So a note may be about a gap, or a flow below zero,
  that's too small to show in whole tons.
- **The choice belongs to the browser,** and is off at first. Its tabs share it, and it outlasts a
  reload, New and Import. Undo doesn't change it, and Export doesn't record it.

### Import and Export

- **Export starts with nine columns:** Stream, From, To, Flow t/h, Flow ±, P2O5 %, P2O5 ±, Product
  and Set aside, which may say `flow`, `grade` or `solids`. The results follow. Last, on every
  sheet, come the wet cells (Basis, Solids %, Solids ± and Ore density) and the water figures.
- **An import goes by its headings** if its first row has From and To, and every filled cell in it
  is a heading that Export writes. They match as names do, and P₂O₅ matches P2O5. The columns may
  then come in any order, a missing one is blank, and results are ignored. A heading that's given
  twice is refused.
- **Any other table is read by order,** as those nine columns. No other word is guessed at, so the
  dialog shows what each heading's column is taken for. The table is refused if one of the nine
  headings is in the wrong column, if it has a wet cell's heading, or if a stream has `wet`, `m3` or
  `water` after its seventh column.
- **By order, a first row is taken for headings** if it has From and To. So is one with a known
  heading, or with words for its flow and ±, unless it has a reading or meets a machine.
- **The separator** is the one that gives the first row a From and a To, or else a tab if the first
  line has one. Otherwise it's whichever of tab, `;`, `|` and `,` leaves the fewest of the others in
  the first seven columns of the first 20 rows, not counting commas among the readings. If two leave
  as few, the earlier wins, so `a;b;c,d,e` is split at its semicolons.

## Limits

### Of the fit

- **A meter that reads tenfold can lead it to adjustments that aren't the smallest.** Gross faults
  did that to about one made-up plant in 2,000. This sheet passes every check with wrong figures:

      Feed,Mine,Washer,1209,5%,21.1,0.2
      Sand,Washer,Stock,9430,5%,23.5,0.3,yes
      Slimes,Washer,Pond,,,9.7,0.5

  The page gives Slimes −7873.9 t/h, at a misfit of 542, where moving Sand alone would give 320. It
  does name both meters.
- **It can find no balance where only close grades could give a split,** and then says which flows
  to measure. That happened to one or two in 1,000 made-up plants full of splitters, with equal
  assays or without.
- **It finds none if unmetered belts share a Solids % that's far from their pulp's,** on a sheet
  with a water line.
- **Several equal readings on one sheet can defeat it.** Of made-up sheets whose readings took only
  a few values, one in 200 found no balance. One in 2,000 left two assays of one ore as they were
  read.
- **A Solids % of 0 on a stream that must carry solids** would take endless water. If nothing else
  limits its water, no balance is found, and the stream is named.
- **If every meter reads 0, a flow may get a tiny ±.**
- **Machines that are short by about the last digit, or less, may pass.**
- **In whole tons, a wet flow may miss its solids plus its water by a ton.**

### Of the search for a suspect

- **In a conflict there's no list of readings.** Only meters at 0 can be set aside, if they're part
  of it.
- **A dead meter that nothing else checks looks like a shut line.**
- **An assay that two belts share is listed as "nothing checks it".**
- **A reading's distance comes from how much it adds to the misfit.** So on a shut line it can be
  0.0 σ, though the others say something else.
- **The search is sometimes slow,** though the page can be used meanwhile. It took about 0.2 s for
  30 streams and 14 s for 100, or about a minute if some split is barely determined. A wet sheet
  takes about four times as long, and one where several pairs of belts share an assay about six.

### Of Import

- **It skips a row of units,** so a Flow ± of `1` is 1 t/h even under a `%`.
- **It ignores a column with no heading,** in a table that goes by its headings, even if the column
  says `wet`.
- **It ignores `oui` under Product.** Only `yes` ticks it.
- **It refuses a stray quotation mark,** as in `Oversize +1/4"`.

### Of the sheet

- **A sheet holds 100 streams, and a number has up to six decimals.** A seventh is refused, and so
  is a paste that doesn't fit the sheet.
- **The arrow keys don't end an edit.** Enter does.
- **Long names are cut short,** in the tables and the flowsheet.
- **Cells with many digits widen their columns.** With six decimals throughout, a table may scroll
  sideways.
- **A reload loses what's still being typed,** and a browser that's killed can lose a minute of
  work.
- **A damaged list of replaced sheets gets no notice.**

## The code

All of it is in site/src. If you doubt the figures, read the checks in `rules/ledger.stet`, then
`rules/promises.stet` and rules/proofs/. A sheet goes through rules/ in this order:

1. `sheet` holds what was typed, `entry` reads its cells, and `plant` turns it into places and
   readings.
2. `fit` gives the figures. `stopping` decides which idle streams carry nothing, and `solver` lists
   each `descent` that's tried, with `ties` and `empty_lines` for equal readings.
3. `rounding` rounds the figures, and `ledger` checks them.
4. `balance` adds `headlines`, `shortfall`, `blending` and `capacity`. The last two share `filling`.
5. `concerns` judges what's impossible, and `stoppages` finds the streams that are left with no
   flow.
6. `search` drops each reading in turn, `suspects` judges the results, and `ranking` lists them.
7. `whole_tons` picks the flows to show, and `rows`, `totals` and `outlets` write the tables' text.

`findings` words the verdict and its notes. exchange/ has Import and Export, and their `columns`.
drawing/ lays out the flowsheet, `workbook` and `diagnosis` hold the state, `salvage` keeps a
damaged sheet's text, and views/ draws it all.

The tests share `page_helpers`, and in rules/, `helpers`, `made_up` and `model_helpers`.

The page uses Stet's data table and grid, zoomable, undo, dialog, menus, toasts, tooltips,
shortcuts, uploads and icons. It leaves out extra/panes, since the page is one report that scrolls
and prints. The flowsheet is drawn by hand, since there's no part for charts.
