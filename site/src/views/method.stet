// How to fill in the sheet, and how its answers are worked out.
import widgets/dialog
import ../rules/entry
import ../rules/shelf

pub view Method(on.close) {
  <dialog.Dialog class="method" aria-label="How it works" on.close={on.close()}>
    <h2 tabindex="-1" autofocus>"How it works"</h2>
    <dl>
      <Topic title="Streams and machines">
        "Each row is a stream of dry solids. A place that streams both enter and leave is a machine, and has to balance. Any other is a source or an outlet, as is an end that's left blank."
      </Topic>
      <Topic title="Uncertainty">
        "Give one standard deviation. For a flow, type a percentage such as 2%, or tons an hour. For a grade, type points such as 0.3. Left blank, they're {entry.usual_flow_uncertainty} and {entry.usual_grade_uncertainty}. Type exact for a reading that mustn't move."
      </Topic>
      <Topic title="A flow of 0">
        "It may be a shut valve or a dead meter. If its uncertainty is blank or a percentage above zero, it's held at 0 but isn't exact, so you can set it aside like any other reading. With exact, 0 or 0% it's exact, and with an uncertainty in tons it's adjusted."
      </Topic>
      <Topic title="The balance">
        "Flows and grades are adjusted together, so that both solids and P₂O₅ balance. The adjustments have the least sum of squares, each counted in its reading's standard deviations. So a rough reading gives way to a sure one."
      </Topic>
      <Topic title="Blanks">
        "An unmeasured figure is filled in if the others determine it, even if that takes assays alone. Otherwise it stays blank. Flows are rounded up or down so that they add up to the last digit."
      </Topic>
      <Topic title="The suspect">
        "The plant is balanced again without each reading in turn. If the adjustments are too large for chance, at the 5% level, the suspect is the reading whose absence helps most. That's a lead to check at the instrument, since a leak or a filling bin can look the same."
      </Topic>
      <Topic title="Your data">
        "The sheet is saved in this browser and sent nowhere. So are the last {shelf.max_sheets} sheets that were replaced, which are listed under New. Export a sheet to keep a copy."
      </Topic>
    </dl>
    <footer><button class="primary" on.click={on.close()}>"Close"</button></footer>
  </dialog.Dialog>
}

view Topic(title: Str, children: view()) {
  <dt>{title}</dt>
  <dd>children()</dd>
}
