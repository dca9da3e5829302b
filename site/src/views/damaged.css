.damaged {
  flex-flow: row wrap;
  align-items: center;
  border-color: color-mix(in srgb, var(--destructive) 30%, transparent);
  background: var(--destructive-soft);
}

.message { flex: 1 1 20rem }
p { margin: 0.25rem 0 0 }

@media print {
  button { display: none }
}
