// The plant as a diagram, with each stream as wide as its flow and colored by its grade.
import extra/zoomable { Zoomable }
import ../diagnosis
import ../drawing/picture { Picture, Post, Ribbon }
import ../workbook

// A longer name could run into the next column's.
const longest_name = 15

pub view Flowsheet() {
  live drawn = Picture.of(workbook.plant, workbook.balance?.ledger, workbook.flows)

  <section class="panel flowsheet" aria-label="Flowsheet">
    <header>
      <h2>
        if workbook.balance is none { "Flowsheet, as read" } else { "Balanced flowsheet" }
      </h2>
    </header>
    if @drawn.ribbons.is_empty() {
      <p class="waiting muted">"The plant is drawn here as you type its streams."</p>
    } else {
      <Zoomable label="Flowsheet"><Diagram drawn={@drawn}/></Zoomable>
    }
    <Legend grades={@drawn.grades}/>
  </section>
}

view Diagram(drawn: Picture) {
  <svg
    viewBox="0 0 {drawn.width} {drawn.height}"
    style.max-width="{drawn.width}px"
    role="img"
    aria-label="The streams in the table below, drawn from source to destination"
  >
    for ribbon in drawn.ribbons { <Band ribbon={ribbon}/> }
    for i, post in drawn.posts key i { <Place post={post}/> }
    for ribbon in drawn.ribbons { <Label ribbon={ribbon}/> }
  </svg>
}

fn is_accused(ribbon: Ribbon) -> Bool { diagnosis.accused.any(it => it.stream == ribbon.id) }

view Band(ribbon: Ribbon) {
  if is_accused(ribbon) {
    <path class="halo" d={ribbon.path} stroke-width={ribbon.width + 6.0}/>
  }
  <path
    class="band"
    class.blank={ribbon.is_blank}
    class.water-line={ribbon.is_water}
    class.graded={ribbon.richness is not none}
    style.--richness="{ribbon.richness else 0}%"
    d={ribbon.path}
    stroke-width={ribbon.width}
  />
}

view Place(post: Post) {
  <g class="place" data-role={post.role}>
    <rect
      x={post.x - picture.bar_width / 2.0}
      y={post.top}
      width={picture.bar_width}
      height={post.height}
      rx="2"
    />
    <text x={post.x} y={post.top - 6.0}>{shortened(post.name)}</text>
  </g>
}

view Label(ribbon: Ribbon) {
  edge = ribbon.y - ribbon.width / 2.0

  <g class="label" class.accused={is_accused(ribbon)}>
    <text x={ribbon.x} y={edge - (if ribbon.caption.is_empty() { 6.0 } else { 19.0 })}>
      if ribbon.is_recycle { "← " }
      {shortened(ribbon.name)}
    </text>
    <text class="caption" x={ribbon.x} y={edge - 6.0}>{ribbon.caption}</text>
  </g>
}

fn shortened(name: Str) -> Text {
  if name.char_count() <= longest_name {
    name
  } else {
    "{name.first_bytes(longest_name - 1).trim()}…"
  }
}

view Legend(grades: (F64, F64)?) {
  <ul class="legend">
    <li>"Labels give {if workbook.plant.is_wet() { "dry " } else { "" }}t/h · P₂O₅ %"</li>
    if grades is some((low, high)) {
      <li>"{low.to_fixed(1)}%" <span class="ramp"></span> "{high.to_fixed(1)}%"</li>
    }
    if workbook.plant.has_water_line() {
      <li><span class="pipe"></span>"Water line, not to scale"</li>
    }
    <li><span class="dashes"></span>"Flow unknown"</li>
  </ul>
}
