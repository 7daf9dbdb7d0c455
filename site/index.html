<!doctype html>
<html lang="en">
<head>
  <meta charset="utf-8">
  <meta name="viewport" content="width=device-width, initial-scale=1">
  <title>Sled Dog Checkpoint</title>
  <meta name="description" content="A checkpoint log for sled dog races: teams in and out, dog counts, rests and wake-ups.">
  <link rel="icon" href="icon.svg">
  %SCRIPTS%
  %STYLES%
</head>
<body></body>
</html>
