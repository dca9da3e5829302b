// The page's main finding, with what can be done about it.
import icons { Icon }
import ../diagnosis
import ../findings { Finding, Tone }
import ../workbook
import ./readings { SetAside }

table icon_for(tone: Tone) -> icons.Drawing {
  :neutral => icons.info
  :success => icons.circle_check
  :warning => icons.triangle_alert
  :danger  => icons.octagon_x
}

pub view Verdict() {
  live finding = findings.headline(
    workbook.sheet, workbook.plant, workbook.outcome, diagnosis.verdict,
  )
    else Finding {
      tone: :neutral,
      title: "Looking for a faulty reading…",
      detail: "{diagnosis.readings_tried} of {workbook.plant.instruments().size} have been tried.",
    }

  <section class="panel verdict" data-tone={@finding.tone} aria-label="Verdict" tabindex="-1">
    <Icon class="emblem" name={icon_for(@finding.tone)}/>
    <div class="words">
      <div role="status" aria-busy={diagnosis.is_searching}>
        <h2>{@finding.title}</h2>
        <p>{@finding.detail}</p>
      </div>
      <Notes/>
    </div>
    if diagnosis.offered is [suspect] {
      <SetAside class="primary" instrument={suspect}>"Set it aside"</SetAside>
    } else if not diagnosis.offered.is_empty() {
      <div class="offers">
        for zero in diagnosis.offered key zero {
          <SetAside instrument={zero}>"Set aside {workbook.sheet.name_of(zero)}"</SetAside>
        }
      </div>
    }
  </section>
}

view Notes() {
  <ul class="notes">
    for instrument in workbook.readings_aside key instrument {
      name = workbook.sheet.name_of(instrument)
      <li>
        "{name} is set aside. "
        <button
          class="link"
          aria-label="Bring back {name}"
          on.click={workbook.set_aside(instrument, false)}
        >
          "Bring it back"
        </button>
      </li>
    }
    for i, (tone, note) in findings.notes(workbook.sheet, workbook.balance) key i {
      <li data-tone={tone}>{note}</li>
    }
  </ul>
}
