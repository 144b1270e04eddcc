<!doctype html>
<html lang="en">
<head>
  <meta charset="utf-8">
  <meta name="viewport" content="width=device-width, initial-scale=1">
  <title>Leaning Tower Joints</title>
  <meta name="description" content="Paint a masonry tower in section, and see how lean, wind, openings and decay move its weight.">
  %SCRIPTS%
  %STYLES%
</head>
<body></body>
</html>
