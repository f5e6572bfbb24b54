<!doctype html>
<html lang="en">
<head>
  <meta charset="utf-8">
  <meta name="viewport" content="width=device-width, initial-scale=1">
  <title>Pajamas at the Coronation</title>
  <meta name="description" content="A puzzle about imitation. Swap garments with a few well-chosen guests until your pajamas are the fashion of the court.">
  <link rel="icon" href="/favicon.svg">
  %SCRIPTS%
  %STYLES%
</head>
<body></body>
</html>
