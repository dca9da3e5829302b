@import "stet/look";

@palette { color: #0f766e; gray: warm }

html, body { background: var(--sidebar) }

main {
  display: grid;
  grid-template-columns: minmax(0, 1fr);
  gap: 1rem;
  max-width: 86rem;
  margin-inline: auto;
  padding: 1rem clamp(0.5rem, 2vw, 1.5rem) 3rem;
}

.panel {
  display: flex;
  flex-direction: column;
  gap: 0.75rem;
  min-width: 0;
  padding: 1rem;
  border: 1px solid var(--border);
  border-radius: calc(var(--radius) * 1.5);
  background: var(--background);

  & > header { display: flex; flex-wrap: wrap; align-items: center; gap: 0.5rem }
  & > header > :first-child { flex: 1 1 18rem }
  & h2 { margin: 0; font-size: 1.05rem }
  & hgroup p { font-size: 0.85rem }
}

.pair {
  --gap: 1rem;

  display: grid;
  grid-template-columns: repeat(auto-fit, minmax(min(36rem, 100%), 1fr));
  gap: var(--gap);

  & > * { min-width: 0 }
}

@media screen and (min-width: 80rem) {
  .uneven { grid-template-columns: 3fr 2fr }
}

@media print {
  html, body { background: none }
  main { padding: 0 }
  .panel { break-inside: avoid }
}
