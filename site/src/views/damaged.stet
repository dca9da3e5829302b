// The notice of a saved sheet that couldn't be read.
import browser
import ../workbook

pub view DamagedNotice() {
  if not workbook.damaged.is_empty() {
    <section class="panel damaged" aria-label="Damaged sheet">
      <div class="message" role="alert">
        <strong>"Your saved sheet couldn't be read, so an example took its place."</strong>
        <p>"What was left of it is kept until you dismiss this notice, and is then deleted."</p>
      </div>
      for at, text in workbook.damaged key at {
        number = if workbook.damaged.size > 1 { " ({at + 1})" } else { "" }
        <button on.click={Files.download(File([text], "Damaged sheet{number}.txt"))}>
          "Download the damaged text{number}"
        </button>
      }
      <button class="ghost" on.click={workbook.discard_damaged()}>"Dismiss"</button>
    </section>
  }
}
