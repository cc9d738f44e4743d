<!doctype html>
<html lang="en">
<head>
  <meta charset="utf-8">
  <meta name="viewport" content="width=device-width, initial-scale=1">
  <title>Timber House Bracing Survey</title>
  <meta name="description" content="Totals a wooden house’s bracing by floor and direction, and catches a retrofit that would leave it lopsided.">
  %SCRIPTS%
  %STYLES%
</head>
<body></body>
</html>
