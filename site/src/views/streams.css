.why-decimals { max-width: 26rem; margin-inline: 0.5rem; font-size: 0.85rem; color: var(--warning) }
.why-decimals:empty { margin: 0 }

@media print {
  .streams { zoom: 0.55 }
  button, label, header p { display: none }
  .why-decimals { max-width: none; font-size: 1rem }
}
