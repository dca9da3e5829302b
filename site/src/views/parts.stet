// Small pieces that several panels share.

pub view Panel(title: Str, hint: Str, children: view(), ...section) {
  <section class="panel" aria-label={title} ...>
    <hgroup><h2>{title}</h2><p>{hint}</p></hgroup>
    children()
  </section>
}

// A number, after a bar whose length is `share` of the most that it could be.
pub view Bar(share: F64, text: Str, tone: Literal) {
  <span class="bar" data-tone={tone}>
    <span class="track">
      <span class="fill" style.width="{(100.0 * share).round().to_int_clamped(0, 100)}%"></span>
    </span>
    <span class="figure">{text}</span>
  </span>
}
