<!doctype html>
<html lang="en">
<head>
  <meta charset="utf-8">
  <meta name="viewport" content="width=device-width, initial-scale=1">
  <meta name="description" content="A logic puzzle. Map a flooded cave from the markers on its guideline.">
  <meta name="theme-color" content="#0a2434">
  <link rel="icon" href="icon.svg">
  <title>Arrows Toward Open Air</title>
  %SCRIPTS%
  %STYLES%
</head>
<body></body>
</html>
