// Small pieces that several panels share.
import extra/data_table

// The tables keep the order in which they're given, which is the plant's own or a ranking.
pub fn text_column(field: Str, label: Str, width: data_table.Width) -> data_table.Column {
  data_table.column(field, label, sortable: false, width: width)
}

pub fn number_column(field: Str, label: Str, width: data_table.Width) -> data_table.Column {
  data_table.column(field, label, sortable: false, width: width, numeric: true)
}

pub view Panel(title: Str, hint: Str, children: view(), ...section) {
  <section class="panel" aria-label={title} ...>
    <hgroup><h2>{title}</h2><p>{hint}</p></hgroup>
    children()
  </section>
}

// A number, after a bar whose length is `share` of the most that it could be.
pub view Bar(share: F64, text: Str, tone: Literal) {
  <span class="bar" data-tone={tone}>
    <span class="track">
      <span class="fill" style.width="{(100.0 * share).round().to_int_clamped(0, 100)}%"></span>
    </span>
    <span class="figure">{text}</span>
  </span>
}
