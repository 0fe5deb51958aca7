<!doctype html>
<html lang="en">
<head>
  <meta charset="utf-8">
  <meta name="viewport" content="width=device-width, initial-scale=1">
  <title>Flat Pattern for a Pot</title>
  <meta name="description" content="Unrolls a tapered copper pot and its spout into flat patterns.">
  %SCRIPTS%
  %STYLES%
</head>
<body></body>
</html>
