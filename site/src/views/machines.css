@media print {
  .wide { zoom: 0.8 }
}
