# Washing Plant Mass Balance

A web page that makes a phosphate washing plant's measured flows, grades and water balance, with
the smallest believable adjustments, and points to a suspect instrument. It has no server, and saves the
sheet in the browser. It's written in Stet, whose pages are experimental, and has only been tried in
Chromium.

    stet run --watch    # serves it at http://127.0.0.1:8080
    stet prove          # proves the claims
    stet test           # runs the tests, some of them in Chromium
    stet release        # writes the site to site/dist

## Using it

It opens on a made-up washing line with one faulty meter. **New** has a blank sheet, the examples
and the last ten sheets that were replaced.

1. Type a row for each stream, or paste cells, or **Import** a CSV file. Leave blank what wasn't
   measured. A place that ore both enters and leaves is a machine, and so is a tank of water.
2. Give each reading one standard deviation: `2%` or `5` t/h for a flow, `0.3` points for a grade, or
   `exact`. Left blank, they're 5% and 0.5.
3. If a flow isn't dry, give its **Basis** in the second table: `wet` t/h, `m3` an hour of pulp, or
   `water`. **Solids %** is typed as a grade is, with a ± of 1 if that's blank. **Ore density** is above
   1 and up to 10 t/m³, and 2.8 if blank.
4. Tick the outlets that count as product, to see the recovery.
5. If a reading is suspect, correct it or set it aside. It stays in its cell either way.
6. Tick **Whole tons**, by the table of streams, to show, print and export the flows without decimals.

## The rules, and how each is kept

The least-squares fit and the rounding are only tested. The figures that they give are **checked on every
balance**, and if they fail, the page says "No balance was found". It's proved that no balance skips those
checks. So the proofs say that the figures add up and agree with each other, and not that they're the
right ones. **It's only tested that a sound sheet gets a balance, that each reading is weighed by its ±,
that the adjustments are the smallest, and that each balanced ± is right.** The tests use answers worked out
by hand, and plants whose true flows are known. REVIEWS.md ends with a sheet that passes every check with
wrong figures.

Below, "the last digit" is the last one shown, so with Whole tons on, a flow's is a whole ton. "Held",
"short" and "a bad blend" are explained under "What was decided".

| Rule | What's proved | What's only tested |
|-|-|-|
| What enters each machine equals what leaves, or the conflict is reported. | A place is a machine just if ore both enters and leaves it, or if water does and no ore meets it. If none of a machine's flows is blank, their text in the tables of streams adds up to the last digit, for solids, for P₂O₅ and, on a sheet with a water line, for water. If some are blank, there are values for them that would add up, though perhaps below zero. The table of machines has the same total in as out, unless one is blank. A plant that has a machine and no balance gets a red verdict. | Which spellings are one name, that a conflict isn't taken for "No balance was found", and which readings it names. |
| Readings marked exact never move. | If there's a balance, the balanced text of an exact flow, grade or Solids % is the number that was typed, even if it was set aside. A flow's is on its own basis. A row that's left out of the balance has none, and a water line's grade and Solids % aren't covered. | Reading a cell's text as a number, a basis or the word exact. |
| A row's solids, water, Solids % and meter value agree. | Where a row shows its solids and its water, its Solids % is what they give, but for one in the last digit of each figure. Its wet flow or volume is what they come to, within three in their last digit. A water line has no solids or P₂O₅, and an exact or held flow of 0 has no solids or water. | A row whose solids or water is blank, and that a sheet with nothing wet shows no water. |
| Only a reading marked exact is called exact, or can't be set aside. | No other reading is labeled "exact". Each is handed to the fit unless it's set aside, its row is left out, or it's a water line's grade or Solids %. Setting one aside changes no other. The list of readings has all that were handed to the fit, and offers to set aside any that isn't exact. | The messages and the buttons, when the list is shown, and that a flow of 0 is held at 0. |
| Typed values stay unchanged beside adjusted ones. | Each row has its stream's typed text, and that stream's checked figures. Setting aside, ticking, and adding, removing or retyping another stream don't change that text. | That saving, Undo and CSV keep them, that an import drops no stream and reads no known heading's column as another, that a replaced sheet can be brought back, and that a damaged one is kept until its notice is dismissed. |
| A stream that the measurements can't determine stays blank. | In a balance, a cell of solids, P₂O₅ or water is empty just if the fit marks it as undetermined. A grade's or a Solids %'s is empty if it wasn't read and the fit doesn't determine it. | Deciding what's determined. It's compared with exact arithmetic on thousands of made-up plants, some with every assay alike and some wet. That a flow has no ± only if exact readings, meters at 0 or the routes fix it. When a wet flow or a volume is blank. |
| Grades and headlines agree with the flows. | A row's grade, the recovery, the mass yield, the feed and product grades, Water taken in and each outlet's share are what the flows in the table give, but for one in the last digit of each figure. That's only where none of those flows is blank. | That a headline is there when it can be known. One that rests on blank flows gets only a looser check. |
| No machines are called short that aren't. | If machines are called short, no way of filling their blank flows with zero or more balances the figures shown with Whole tons off. That allows nothing for scatter, so a sound plant can be called short. | The note's words, and that each machine named has a part in the gap. Notes of a bad blend, or of a wet flow that's too small, have no such proof. |
| A balance that's impossible is reported, within the limits below. | Once the search for a suspect ends, the verdict is a warning if any flow or Water taken in shows below zero, or if a grade, a Solids %, another headline or an outlet's share shows outside 0% to 100%. So it is if the page finds short machines, a bad blend or a wet flow that's too small. The warning may name a suspect, and not say "impossible". | Finding every shortfall, which is compared with trying every group of machines in 1,500 made-up plants, and 700 with water. Finding a bad blend or a wet flow that's too small, and that none is found where figures within two deviations would balance, in thousands of made-up plants with scatter. That a note gives the cause. |
| The suspect is the likeliest faulty reading. | The search has no result until it has dropped each reading in turn, from the plant that's shown. The list puts first the reading whose absence most lowers the misfit, which is the sum of the squared adjustments, in deviations. A suspect leaves a balance. If some reading explains the disagreement, no suspect leaves a plant that's judged impossible, and every meter at 0 that explains it is among the suspects, whenever any are named. Every other suspect lowers the misfit to within 2 of the best that's in the running. If there's a suspect, so is every reading within 2 of that, unless the plant would be impossible without it. | The misfit without each reading, whether the others then agree, most of judging whether their plant is possible, which readings are meters at 0, when to accuse at all, and edits that are made during the search. The verdict's words, which name only five suspects if there are over six. |
| Whole tons changes only how flows are shown. | With it off, the figures are the balance's own. With it on, the grades and Solids % are the same, the same flows are blank, and the headlines still agree with the flows. Each stream's flow is less than one unit from its usual figure, and none shows below zero without a warning. A machine's total is the sum of those flows, and can be further off. | That flows do become whole unless an exact one prevents it, in thousands of made-up plants, and the reason that's given if not. The ± figures, adjustments and gaps. That the verdict, the suspects and the headlines don't follow the switch, and that the browser keeps the choice. |

The first two rules are proved all the way from the typed cells to the table's text, with Whole tons on or
off, in `rules/promises.stet`. Every proof stops at the text that the page is given to draw, and says
nothing of a calculation that crashes. That the page draws that text in the right place is tested, and so
are the flowsheet's shapes.

## What was decided

- **Flows and grades are fitted together.** So an exact grade really stays put, and assays alone can
  give a split.
- **A flow of 0 is held at 0 but isn't exact,** if its uncertainty is blank or a percentage above zero. It
  may be a shut valve or a dead meter, so it's labeled "held" and can be set aside like any other
  reading. A conflict that it's part of says so, and offers that. With `exact`, `0` or `0%` it's exact,
  and with an uncertainty in tons it's adjusted.
- **Flows are rounded up or down so that they add up,** and one may not be the nearest digit.
- **Impossible figures are reported and not corrected,** such as a negative flow, a grade over 100%, or
  a headline or an outlet's share that shows below 0% or above 100%. Those last get a note only if no
  stream or shortfall says why the balance is impossible. If a stream's solids are below zero by no more
  than two of their shown deviations, its note adds that scatter alone may explain it, and that measuring
  that flow well would settle it.
- **Machines are short** if no way of filling their blank flows with zero or more balances them, however
  many they are, and that's impossible too. The gap has to be there both before and after rounding.
- **A bad blend is impossible too.** That's when blank streams could carry the solids or the P₂O₅, but not
  both, as with a feed at 33% and three unmetered outlets at 30%, 10% and 5%. It's bad only if its
  machines can't balance even when every flow and grade that's shown at them may be off by up to two of
  its shown deviations. Exact and held readings get none. Flows stay zero or more, and grades within 0%
  to 100%. A stream's P₂O₅ is whatever its flow and grade then multiply to, or if either is blank, within
  two deviations of the P₂O₅ shown. **So a smaller miss passes,** as may one of about the last digit more
  for each stream that shows a flow. No figure changes for that leeway. Where no flow shows above 0, some
  ore has to enter. The note comes only if there's no other, and names all the machines that those blank
  streams join.
- **A line that's shut carries nothing.** If flows of 0 cut streams off from every feed or every outlet,
  they're deduced as 0, and a note says so. If a meter reads one of them above 0, or it's part of a loop,
  whichever fits better is kept.
- **Equal assays deduce nothing that unequal ones wouldn't.** So the mix of two unmetered feeds has no
  grade, even if both read 25%.
- **Readings that are equal by chance give what they'd give a last digit apart.** If they leave no flow
  for a line that isn't shut, it shows 0 with its usual ±, or a blank, and its assays are still compared.
  A grade that wasn't read may be blank there.
- **One sample for two belts leaves their split blank,** and the rest is balanced as if they had no
  assay. Their grades stay as they were read, and are a bad blend if they're too far from the ore that
  the belts share.
- **A figure whose deviation is over ten times its scale is left blank.** But an assay that the fit
  can't judge, as of a shut stream, is shown as it was read, unless the stream's own flows contradict it.
- **A reading is accused** if the total misfit, or the worst reading's share of it, fails a 5% test.
  Readings that can't be told apart are named together. An exact one can be named, but not set aside.
- **A reading explains the disagreement** if it's two deviations or more from what the others say, and
  without it they agree and the plant is possible. If one does, those that leave an impossible plant are
  out of the running, however well they fit. A meter at 0 that explains it is always a suspect. For this, a
  plant is possible if its only trouble is solids or water below zero that scatter may explain.
- **Every reading is listed,** once the search ends or if no balance is found. One without which there's
  no balance says so, and can still be set aside.
- **Ambiguous entries are refused:** `1,250`, and a `%` on a grade's uncertainty. `412,5` is fine.
- **Names are matched** without their case, accents, extra spaces or invisible marks.
- **An import's separator** is the one that gives its first row a From and a To, or else a tab if its first
  line has one. Otherwise it's whichever of tab, `;`, `|` and `,` leaves the fewest of the others in the
  first seven columns of the first 20 rows, not counting commas among the readings. A tie goes to the
  earlier, so `a;b;c,d,e` is split at its semicolons.
- **An import goes by its headings** if its first row has From and To, and every filled cell in it is a
  heading that Export writes. They match as names do, and P₂O₅ matches P2O5. The columns may then come
  in any order, and a missing one is blank. Columns of results and those with no heading are ignored. A
  heading that's given twice is refused.
- **Any other table is read by order:** Stream, From, To, Flow t/h, Flow ±, P2O5 %, P2O5 ±, Product, Set
  aside. It's refused if one of those nine headings is in the wrong column. No other word is guessed at,
  so the dialog shows what each heading's column is taken for. A first row is taken for headings if it
  has From and To. So is one with a known heading, or with words for its flow and uncertainty, unless it
  has a reading or meets a machine.
- **A saved sheet that can't be read** gives way to the example, with a notice that offers the damaged
  text as a download, unchanged. Both outlast edits and reloads until the notice is dismissed, which
  deletes the text. If it happens again meanwhile, each text has its own download.

### Wet readings and water

- **Solids, P₂O₅ and water are fitted together,** each reading in its own unit. Pulp's volume is its
  solids over the ore's density, which is never adjusted, plus its water. Balanced t/h, grades, the four
  headlines and the outlets' shares are on dry solids. No moisture is ever assumed.
- **A water line** carries no solids or P₂O₅, and is no feed or product. It shows 0 for both, and no
  grade or Solids %. One that's typed on it stays typed but is left out, with a note.
- **Water is balanced at every machine, but only on a sheet with a water line.** One that's left out,
  since its From and To don't differ, doesn't count. Otherwise a stream's water follows from its own
  solids and readings.
- **Ore decides what a place is,** so a pond that returns water is still an outlet. A place that no ore
  meets is a machine if water both enters and leaves it.
- **A flow of 0 that's exact or held means no solids and no water,** on any basis. A line that's shut
  to ore may still carry water. If such a stream has a Solids % above 0, it's taken to be empty where
  that fits better.
- **Negative water, machines short of water and a Solids % outside 0 to 100 are impossible.** So is a wet
  flow or a volume below zero, or Water taken in. Blends are judged on solids and P₂O₅ alone.
- **A wet flow or a volume limits the blank solids and water in it,** so a belt that weighs 1090 wet can't
  give 1200 dry. That's impossible if the machines can't balance even with each flow that's shown at them
  off by two of its deviations. The note comes only if no stream or shortfall has one.
- **Solids % is a reading** like any other, named like "Pulp solids". A flow, and what the others say of
  it, are in its meter's unit. A flow that's set aside comes back if its Basis is retyped.
- **Water taken in** is the water lines that don't come from a machine, in m³ per dry ton of product.
- **A machine's gap as read is in dry solids,** by each stream's own flow and Solids %. It's blank if one
  of those is missing, or if only water meets the machine.
- **A sheet with every flow dry and no Solids % shows no water figures.** Its second table stays folded
  away until it's asked for, or one of its cells is filled.
- **Export has the four cells and the water figures after its other columns,** on every sheet. Set aside
  may say `solids`. Those cells are imported only by their headings, so a table that's read by order is
  refused if it has one of those headings, or if a stream has `wet`, `m3` or `water` after its seventh column.

### Whole tons

- **Whole tons changes only how balanced flows are shown:** solids, P₂O₅, water, and a wet flow or a
  volume in its meter's unit. That's in both tables of streams, the flowsheet's labels, the machines, the
  outlets, print and Export. Typed cells, grades, Solids %, shares, the headlines, the verdict, its notes
  and the list of readings are the same either way. So is a flowsheet that's drawn as read.
- **Whole tons still add up at every machine.** Each flow is its usual figure rounded up or down, so 100
  split three ways is 33, 33 and 34.
- **An exact flow is never rounded.** If it's dry or a water line, and isn't a whole number, the machines
  have to add up with it, so every flow on the sheet keeps its usual decimals. An exact wet flow or volume
  is in no sum, so only its own figure keeps them. Either way, a line beside the checkbox names the
  reading, and is printed too. Whole figures have to pass the same checks as any others, and if they
  didn't, the decimals would stay and that line would say so.
- **A flow's ± is rounded up** from its full value, so 0.02 is 1, and 8.03 is 9 though it usually shows as
  8.0. It's 0 only where there's none, as for a flow that's deduced from exact ones.
- **An adjustment is the whole figure less the reading.** That and a gap as read go to the nearest whole
  number, but a reading of 412.5 that shows as 413 is adjusted by 0. A zero has no sign.
- **The balance is judged on its usual digits.** So a note may be about a gap, or a flow below zero, that's
  too small to show in whole tons.
- **The choice belongs to the browser,** and is off at first. Its tabs share it, and it outlasts a reload,
  New and Import. Undo doesn't change it, and Export doesn't record it.

## Limits

- **A number has up to six decimals.** A seventh is refused, and so is a paste that doesn't fit the sheet.
- **In a conflict, only meters at 0 can be set aside,** if they're part of it. There's no list of readings.
- **The search is local.** It can still find no balance where only close grades could give a split, and
  then says which flows to measure. That happened to one or two in 1,000 made-up plants that were full of
  splitters, with equal assays or without. It finds none either if unmetered belts share a Solids % that
  their pulp's is far from, on a sheet with a water line. After a gross fault, such as a meter that reads
  tenfold, about one made-up plant in 2,000 settled on adjustments that weren't the smallest.
- **Several coincidences on one sheet can still defeat it.** Of made-up sheets whose readings took only a
  few values, one in 200 found no balance. One in 2,000 left two assays of one ore as they were read.
- **A Solids % of 0 on a stream that must carry solids** would take endless water. If nothing else limits
  its water, no balance is found, and the stream is named.
- **A shortfall of about the last digit, or less, may pass.**
- **A dead meter that nothing else checks looks like a shut line.**
- **Import skips a row of units,** so a Flow ± of `1` is 1 t/h even under a `%`.
- **Import ignores `oui` under Product.** Only `yes` ticks it.
- **Import refuses a stray quotation mark,** as in `Oversize +1/4"`.
- **The arrow keys don't end an edit.** Enter does.
- **Long names are cut short,** in the tables and the flowsheet.
- **In whole tons, a wet flow may miss its solids plus its water by a ton.**
- **A reload loses what's still being typed,** and a browser that's killed can lose a minute of work.
- **A damaged list of replaced sheets gets no notice.**
- **A sheet holds 100 streams, and the search is sometimes slow.** Trying every reading took about 0.2 s
  for 30 streams and 14 s for 100, or about a minute if some split is barely determined. A wet sheet takes
  about four times as long, and one where several pairs of belts share an assay about six. The page can be used meanwhile.
- **Cells with many digits widen their columns.** With six decimals throughout, a table may scroll sideways.

## The code

All of it is in site/src. rules/ goes from `sheet` to `plant` to `fit` to `rounding` to `ledger`, which
`balance` joins up with `headlines`, `shortfall`, `blending` and `capacity`, and then to `concerns`,
`suspects`, `search` and `ranking`. The fit's search is in `descent`, which leaves equal readings to `ties`
and `emptied`. `whole_tons` picks the flows to show, `rows`, `totals` and `outlets`
write the tables' text, and rules/proofs/ has the longer proofs. drawing/ lays out the flowsheet,
`workbook` and `diagnosis` hold the state, `salvage` keeps a damaged sheet's text, and views/ draws it all.

It uses Stet's data table and grid, zoomable, undo, dialog, menus, toasts, tooltips, shortcuts, uploads
and icons. It leaves out extra/panes, since the page is one report that scrolls and prints. The
flowsheet is drawn by hand, since there's no part for charts.
