<!doctype html>
<html lang="en">
<head>
  <meta charset="utf-8">
  <meta name="viewport" content="width=device-width, initial-scale=1">
  <title>The Buzzing Hurdy-Gurdy</title>
  <meta name="description" content="Crank a droning wheel fiddle, and jerk the handle to make its loose bridge bark out a rhythm.">
  <link rel="icon" href="/icon.svg">
  %SCRIPTS%
  %STYLES%
</head>
<body></body>
</html>
