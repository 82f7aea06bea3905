<!doctype html>
<html lang="en">
<head>
  <meta charset="utf-8">
  <meta name="viewport" content="width=device-width, initial-scale=1">
  <title>Where We Were Standing</title>
  <meta name="description" content="A football match on Tuvalu's runway scatters for a plane, then rebuilds itself from memory.">
  %SCRIPTS%
  %STYLES%
</head>
<body></body>
</html>
