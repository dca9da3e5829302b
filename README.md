# Washing Plant Mass Balance

A web page that makes a phosphate washing plant's measured flows and grades balance, with the
smallest believable adjustments, and points to a suspect instrument. It has no server, and saves the
sheet in the browser. It's written in Stet, whose pages are experimental, and has only been tried in
Chromium.

    stet run --watch    # serves it at http://127.0.0.1:8080
    stet prove          # proves the claims
    stet test           # runs the tests, some of them in Chromium
    stet release        # writes the site to site/dist

## Using it

It opens on a made-up washing line with one faulty meter. **New** has a blank sheet and the examples.

1. Type a row for each stream, or paste cells, or **Import** a CSV file. Leave blank what wasn't
   measured. A place that streams both enter and leave is a machine.
2. Give each reading one standard deviation: `2%` or `5` t/h for a flow, `0.3` points for a grade, or
   `exact`. Left blank, they're 5% and 0.5.
3. Tick the outlets that count as product, to see the recovery.
4. If a reading is suspect, correct it or set it aside. It stays in its cell either way.

## The rules, and how each is kept

The fit works in floats, and is only tested. What it proposes has to pass the checks in
`rules/ledger.stet` before any stream's figure is shown.

| Rule | What's proved | What's only tested |
|-|-|-|
| What enters each machine equals what leaves, or the conflict is reported. | This is checked on every balance. It's proved that the check passes only figures whose solids and P₂O₅ add up to the last digit at every machine, and that no balance is returned without it. Where a stream is blank, a hidden value stands in for it. | That sound sheets pass, which places are machines, and which readings a conflict names. |
| Readings marked exact never move. | This is checked on every balance too. It's proved that an exact cell reaches the check with its value, even if it was set aside, and that the check passes only a figure equal to it. | Reading a cell's text as a number, and writing a figure as text. |
| Only a reading marked exact is called exact, or can't be set aside. | Any other reading doesn't count as exact, and is left out of the balance once it's set aside. | The labels, the messages and the buttons, and that a flow of 0 is held there. |
| Typed values stay unchanged beside adjusted ones. | Each row of the table has its stream's typed text, whatever the balance. Setting aside, ticking, and adding, removing or retyping another stream don't change that text. | That the page draws those rows, and that saving, Undo and CSV keep them. |
| A stream that the measurements can't determine stays blank. | A flow that the fit marks as undetermined has no figure, and a missing figure is an empty cell. | Deciding what's determined. It's compared with exact arithmetic on thousands of made-up plants. |
| Machines that are short are reported, within the limits below, and no others are. So is a share that's out of range. | Nothing. | All of it. Shortfalls are compared with trying every group of machines in 1,500 made-up plants. |
| The suspect is the likeliest faulty reading. | The ranking is in order and loses no trial, and no reading is accused while another's trial lowers the misfit by over 2 more. | The trials themselves, and when to accuse at all. |

That the adjustments are the smallest, the ± figures, the recovery and the flowsheet are tested, against
answers worked out by hand and plants whose true flows are known.

## What was decided

- **Flows and grades are fitted together.** So an exact grade really stays put, and assays alone can
  give a split. Flows are dry solids, and water isn't balanced.
- **A flow of 0 is held at 0 but isn't exact,** if its uncertainty is blank or a percentage above zero. It
  may be a shut valve or a dead meter, so it's labeled "held" and can be set aside like any other
  reading. A conflict that it's part of says so, and offers that. With `exact`, `0` or `0%` it's exact,
  and with an uncertainty in tons it's adjusted.
- **Flows are rounded up or down so that they add up,** and one may not be the nearest digit.
- **Impossible figures are reported and not corrected,** such as a negative flow, a grade over 100%, or
  a recovery, mass yield or outlet's share that shows below 0% or above 100%. A share gets a note only
  if no other note says why the balance is impossible.
- **Machines are short** if no way of filling their blank flows with zero or more balances them, however
  many they are, and that's impossible too. The gap has to be there both before and after rounding, so
  one of about the last digit or less may pass.
- **Solids and P₂O₅ are each judged alone.** So a balance still passes if its blank streams could carry
  either one, but not both at the grades read there, or at any grade up to 100%. An example is a feed at
  32% with three unmetered outlets at 30%, 10% and 5%. That's noticed only if it puts a share out of range.
- **A figure whose deviation is over ten times its scale is left blank.**
- **A reading is accused** if the total misfit, or the worst reading's share of it, fails a 5% test.
  Readings that can't be told apart are named together. An exact one can be named, but not set aside.
- **The search is local.** When grades are too alike to give a flow, it can find no balance, and says
  which flows to measure.
- **Ambiguous entries are refused:** `1,250`, and a `%` on a grade's uncertainty. `412,5` is fine.
- **A sheet holds 100 streams.** Trying every reading took about 0.2 s for 30 streams and 12 s for
  100, and the page can be used meanwhile.

## The code

All of it is in site/src. rules/ goes from `sheet` to `plant` to `fit` to `rounding` to `ledger`, which
`balance` joins up with `shortfall`, and then to `concerns` and `suspects`. drawing/ lays out the
flowsheet, `workbook` and `diagnosis` hold the state, and views/ draws it.

It uses Stet's data table and grid, zoomable, undo, dialog, menus, toasts, tooltips, shortcuts, uploads
and icons. It leaves out extra/panes, since the page is one report that scrolls and prints. The
flowsheet is drawn by hand, since there's no part for charts.
