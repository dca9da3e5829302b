@media print {
  .streams { zoom: 0.55 }
  button, header p { display: none }
}
