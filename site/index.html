<!doctype html>
<html lang="en">
<head>
  <meta charset="utf-8">
  <meta name="viewport" content="width=device-width, initial-scale=1">
  <title>Golf Among the Asteroids</title>
  <meta name="description" content="The ball is already in orbit. Each tap only speeds it along, so where you tap decides where it goes.">
  <meta name="theme-color" content="#080b1c">
  <link rel="icon" href="/icon.svg">
  %SCRIPTS%
  %STYLES%
</head>
<body></body>
</html>
