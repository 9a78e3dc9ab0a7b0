<!doctype html>
<html lang="en">
<head>
  <meta charset="utf-8">
  <meta name="viewport" content="width=device-width, initial-scale=1">
  <title>Read the Ice Halos</title>
  <meta name="description" content="Photograph small patches of sky, and identify the hidden ice crystals from the arcs and spots they make.">
  %SCRIPTS%
  %STYLES%
</head>
<body></body>
</html>
