<!doctype html>
<html lang="en">
<head>
  <meta charset="utf-8">
  <meta name="viewport" content="width=device-width, initial-scale=1">
  <title>Blind Stock Count Sheet</title>
  <meta name="description" content="A stocktaking sheet that hides expected quantities, allows for goods that move during the count, and tells mix-ups from losses.">
  %SCRIPTS%
  %STYLES%
</head>
<body></body>
</html>
