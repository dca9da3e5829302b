@media screen {
  .ranking { max-height: 41rem }
}

@media print {
  button { display: none }
}
