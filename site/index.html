<!doctype html>
<html lang="en">
<head>
  <meta charset="utf-8">
  <meta name="viewport" content="width=device-width, initial-scale=1">
  <title>Exactly Two Carpets Deep</title>
  <meta name="description" content="Overlap odd-shaped carpets until the floor is level, in puzzles that can't be solved layer by layer.">
  <meta name="theme-color" content="#170f16">
  <link rel="icon" href="./icon.svg">
  %SCRIPTS%
  %STYLES%
</head>
<body></body>
</html>
