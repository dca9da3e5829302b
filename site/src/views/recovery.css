.headlines {
  display: grid;
  grid-template-columns: repeat(auto-fit, minmax(7.2rem, 1fr));
  align-content: center;
  margin: 0;
}

.headlines:has(> :nth-child(5)) { grid-template-columns: repeat(auto-fit, minmax(6.4rem, 1fr)) }

dt, dd { margin: 0; font-size: 0.85rem; font-weight: 400; color: var(--muted-foreground) }

.value {
  font-size: 1.7rem;
  font-weight: 650;
  line-height: 1.3;
  letter-spacing: -0.02em;
  font-variant-numeric: tabular-nums;
  color: var(--foreground);
}

.headlines > :first-child .value { color: var(--primary-text) }

label { display: flex; align-items: center; gap: 0.5rem; font-weight: 400 }
