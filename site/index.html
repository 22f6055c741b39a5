<!doctype html>
<html lang="en">
<head>
  <meta charset="utf-8">
  <meta name="viewport" content="width=device-width, initial-scale=1">
  <meta name="description" content="Score contestants on three qualities, and see who can be made the best by weighing them just so.">
  <link rel="icon" href="icon.svg">
  <title>The Flattering Portrait Gallery</title>
  %SCRIPTS%
  %STYLES%
</head>
<body></body>
</html>
