// How to fill in the sheet, and how its answers are worked out.
import widgets/dialog
import ../rules/entry
import ../rules/sheet { Quantity }
import ../rules/shelf

pub view Method(on.close) {
  <dialog.Dialog class="method" aria-label="How it works" on.close={on.close()}>
    <h2 tabindex="-1" autofocus>"How it works"</h2>
    <dl>
      <Topic title="Streams and machines">
        "Each row is a stream of ore or of water. A place that ore both enters and leaves is a machine, and has to balance. So is a tank that only water enters and leaves. Any other is a source or an outlet, as is an end that's left blank."
      </Topic>
      <Topic title="Uncertainty">
        "Give one standard deviation. For a flow, type a percentage such as 2%, or an amount in the flow's own unit. For a grade or a Solids %, type points such as 0.3. Left blank, they're {Quantity.flow.usual_uncertainty} for a flow, {Quantity.grade.usual_uncertainty} for a grade and {Quantity.solids_percent.usual_uncertainty} for a Solids %. Type exact for a reading that mustn't move."
      </Topic>
      <Topic title="Wet readings">
        "Basis says what a flow measures: dry solids in t/h, wet t/h of solids and water together, m3 an hour of pulp, or water. Solids % is the solids' share of the wet weight, and is a reading like any other. Pulp's volume is its water plus its solids divided by the Ore density, which is {entry.to_float(entry.usual_density)} t/m³ if blank and is never adjusted. No moisture is ever assumed. Balanced t/h, the grades and the recovery are on dry solids."
      </Topic>
      <Topic title="Water">
        "A stream whose Basis is water is a water line, in m³/h. It carries no solids, and is no feed or product. Once a sheet has one, water has to balance at every machine too, so give them all. A pond that ore only enters can return water and still be an outlet. Water taken in is the water lines that don't come from a machine, in m³ per dry ton of product."
      </Topic>
      <Topic title="A flow of 0">
        "It may be a shut valve or a dead meter. If its uncertainty is blank or a percentage above zero, it's held at 0 but isn't exact, so you can set it aside like any other reading. With exact, 0 or 0% it's exact, and with an uncertainty in tons it's adjusted. Held or exact, it means no solids and no water."
      </Topic>
      <Topic title="The balance">
        "Flows, grades and Solids % are adjusted together, each in its own unit, so that solids and P₂O₅ balance, and water too if there's a water line. The adjustments have the least sum of squares, each counted in its reading's standard deviations. So a rough reading gives way to a sure one."
      </Topic>
      <Topic title="Blanks">
        "An unmeasured figure is filled in if the others determine it, even if that takes assays alone. Otherwise it stays blank. Flows are rounded up or down so that they add up to the last digit."
      </Topic>
      <Topic title="Whole tons">
        "This shows, prints and exports the balanced flows in whole units, which still add up, with each ± rounded up. Nothing else changes. An exact flow is never rounded, so if one has decimals, a line beside the checkbox says which flows keep theirs."
      </Topic>
      <Topic title="The suspect">
        "The plant is balanced again without each reading in turn. If the adjustments are too large for chance, at the 5% level, the suspect is the reading whose absence helps most. If the others agree on a possible plant without some reading, none is named that would leave an impossible one, and a meter at 0 that explains it is always named. That's a lead to check at the instrument, since a leak or a filling bin can look the same."
      </Topic>
      <Topic title="Your data">
        "The sheet is saved in this browser and sent nowhere. So are the last {shelf.max_sheets} sheets that were replaced, which are listed under New. Export a sheet to keep a copy."
      </Topic>
    </dl>
    <footer><button class="primary" on.click={on.close()}>"Close"</button></footer>
  </dialog.Dialog>
}

view Topic(title: Str, children: view()) {
  <dt>{title}</dt>
  <dd>children()</dd>
}
