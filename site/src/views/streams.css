@media print {
  .streams { zoom: 0.55 }
  button, label, header p { display: none }
}
