<!doctype html>
<html lang="en">
<head>
  <meta charset="utf-8">
  <meta name="viewport" content="width=device-width, initial-scale=1">
  <meta name="description" content="Fit curved shards back onto a round pot, and pour water to see how far the mend holds.">
  <title>Mend Anansi's Pot</title>
  %SCRIPTS%
  %STYLES%
</head>
<body></body>
</html>
