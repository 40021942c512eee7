<!doctype html>
<html lang="en">
<head>
  <meta charset="utf-8">
  <meta name="viewport" content="width=device-width, initial-scale=1">
  <title>Balloon on the Pond</title>
  <meta name="description" content="Bat a balloon across a still pond, and watch its ripples bend around stones.">
  <link rel="icon" href="./balloon.svg">
  %SCRIPTS%
  %STYLES%
</head>
<body></body>
</html>
