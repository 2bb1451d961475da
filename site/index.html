<!doctype html>
<html lang="en">
<head>
  <meta charset="utf-8">
  <meta name="viewport" content="width=device-width, initial-scale=1">
  <title>The Acorn Mosaic</title>
  <meta name="description" content="Help a woodpecker set acorns into a dead oak, and watch them ripen into a picture.">
  %SCRIPTS%
  %STYLES%
</head>
<body></body>
</html>
