.frame {
  display: contents;

  --wash: color-mix(in srgb, var(--primary) 6%, transparent);

  & :global(:is(td, th)) { padding-inline: 0.6rem; border-inline-end: 1px solid var(--border) }
  & :global(td.uncertainty) { color: var(--muted-foreground) }
  & :global(td.result) { background-image: linear-gradient(var(--wash), var(--wash)) }
}

/* A click focuses the whole table, and the browser would then scroll more of it into view, so that a
   double click's second half hit another row. With this margin it always counts as in view. */
.frame :global(table) { scroll-margin-block: 100vh }

/* This line says why an entry was refused, so it has to show even if the table's foot doesn't. */
.frame :global(.grid-news:not(:empty)) {
  position: sticky;
  bottom: 0.5rem;
  z-index: 3;
  align-self: start;
  padding: 0.15rem 0.75rem;
  border-radius: var(--radius);
  background: var(--foreground);
  color: var(--background);
}

.sheet { margin: 0; padding: 0; border: 1px solid var(--border); border-radius: var(--radius) }

@media screen {
  .sheet { max-height: 80vh }
}

.hint { color: var(--muted-foreground); font-weight: 400 }

small { font-size: 0.78rem; color: var(--muted-foreground) }
b { display: inline-block; min-width: 3.2rem; font-weight: 600 }

.note[data-origin="deduced"] { color: var(--primary-text) }
.deviation { display: inline-block; min-width: 2.4rem; text-align: start }
.unit { display: inline-block; min-width: 2.5rem; text-align: start }

s { color: var(--muted-foreground) }

mark {
  display: inline-flex;
  align-items: center;
  gap: 0.25rem;
  margin-inline-end: -0.35rem;
  padding-inline: 0.35rem;
  border-radius: 0.3rem;
  background: var(--warning-soft);
  box-shadow: 0 0 0 1px var(--warning-mark);
  color: var(--warning);
  font-weight: 600;
}

mark:has(+ .unit) { margin-inline-end: 0 }
