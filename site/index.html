<!doctype html>
<html lang="en">
<head>
  <meta charset="utf-8">
  <meta name="viewport" content="width=device-width, initial-scale=1">
  <title>Boards from a Crooked Log</title>
  <meta name="description" content="Roll a bent, knotty trunk, fit boards on its end, and saw it. You get one try.">
  <link rel="icon" href="/icon.svg">
  %SCRIPTS%
  %STYLES%
</head>
<body></body>
</html>
