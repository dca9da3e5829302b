<!doctype html>
<html lang="en">
<head>
  <meta charset="utf-8">
  <meta name="viewport" content="width=device-width, initial-scale=1">
  <meta name="description" content="Balances a washing plant's measured flows and phosphate grades, and points to a suspect instrument.">
  <title>Washing Plant Mass Balance</title>
  %SCRIPTS%
  %STYLES%
</head>
<body></body>
</html>
