.flowsheet {
  --lean: light-dark(#e2c08d, #9a7440);
  --rich: light-dark(#17958a, #35c4b5);
  --water: light-dark(#2563eb, #6ea8ff);
  --ungraded: light-dark(#c9c5bd, #57534d);

  position: relative;
  gap: 0.25rem;

  /* The zoom buttons go beside the heading, where they can't cover a stream. */
  & > header { min-height: 2rem }
  & :global(.zoomable) { position: static }
  & :global(.zoomable-buttons) { inset: 0.9rem 1rem auto auto }
}

/* A small plant keeps the same height as it's typed, so the table below doesn't jump. */
.waiting, svg { min-height: 16rem }

.waiting { display: grid; place-items: center; margin: 0 }
svg { display: block; width: 100%; height: auto; max-height: 70vh; margin-inline: auto }

path { fill: none }
.band { stroke: var(--ungraded) }
.band.graded { stroke: color-mix(in oklab, var(--rich) var(--richness), var(--lean)) }
.band.blank { stroke-dasharray: 5 5 }
.band.blank:not(.graded) { stroke: var(--input) }
.band.water-line:not(.graded) { stroke: var(--water) }
.halo { stroke: var(--warning-mark) }

/* The outline keeps words readable where a ribbon passes behind them. */
text {
  font-size: 12px;
  text-anchor: middle;
  fill: var(--muted-foreground);
  stroke: var(--background);
  stroke-width: 3px;
  stroke-linejoin: round;
  paint-order: stroke;
}

.caption { fill: var(--foreground); font-variant-numeric: tabular-nums }
.accused text { fill: var(--warning); font-weight: 700 }

.place rect { fill: var(--background); stroke: var(--input); stroke-width: 1.5 }
.place text { font-size: 12.5px; font-weight: 700 }
.place[data-role="machine"] rect { fill: var(--foreground); stroke: none }
.place[data-role="machine"] text { fill: var(--foreground) }

.legend {
  display: flex;
  flex-wrap: wrap;
  gap: 0.25rem 1.25rem;
  margin: 0;
  padding: 0;
  list-style: none;
  font-size: 0.8rem;
  color: var(--muted-foreground);

  & li { display: flex; align-items: center; gap: 0.4rem; margin: 0 }
}

.ramp {
  width: 4rem;
  height: 0.55rem;
  border-radius: 1rem;
  background: linear-gradient(to right in oklab, var(--lean), var(--rich));
  print-color-adjust: exact;
}

.pipe { width: 1.6rem; border-top: 4px solid var(--water) }
.dashes { width: 1.6rem; border-top: 2px dashed var(--input) }

@media print {
  svg { min-height: 0 }
  .flowsheet :global(.zoomable-buttons) { display: none }
}
