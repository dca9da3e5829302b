@media print {
  .water { zoom: 0.55 }
  .folded, header p { display: none }
}
