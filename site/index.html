<!doctype html>
<html lang="en">
<head>
  <meta charset="utf-8">
  <meta name="viewport" content="width=device-width, initial-scale=1">
  <title>The Mask You Wear</title>
  <meta name="description" content="A wagering game in which you see every mask but your own.">
  %SCRIPTS%
  %STYLES%
</head>
<body></body>
</html>
