.verdict {
  --tone: var(--muted-foreground);

  flex-flow: row wrap;
  align-items: start;
  outline: none;

  &[data-tone="success"] { --tone: var(--success); background: var(--success-soft) }
  &[data-tone="warning"] { --tone: var(--warning); background: var(--warning-soft) }
  &[data-tone="danger"] { --tone: var(--destructive); background: var(--destructive-soft) }
  &:not([data-tone="neutral"]) { border-color: color-mix(in srgb, var(--tone) 30%, transparent) }
}

.emblem { flex: none; width: 1.5rem; height: 1.5rem; color: var(--tone) }

.words { flex: 1 1 14rem; min-width: 0; overflow-wrap: anywhere }
.verdict h2 { font-size: 1.15rem; line-height: 1.5rem }
p { margin: 0.25rem 0 0 }

.offers { display: flex; flex: 1 1 100%; flex-wrap: wrap; gap: 0.5rem; min-width: 0 }

.notes { margin: 0.4rem 0 0; padding: 0; list-style: none; font-size: 0.85rem; color: var(--muted-foreground) }
.notes li { margin: 0 }
.notes [data-tone="danger"] { color: var(--destructive); font-weight: 600 }
.notes button { font-size: inherit }

@media print {
  .verdict :global(button) { display: none }
}
