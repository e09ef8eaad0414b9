<!doctype html>
<html lang="en">
<head>
  <meta charset="utf-8">
  <meta name="viewport" content="width=device-width, initial-scale=1">
  <title>Snakes at the Cave Mouth</title>
  <meta name="description" content="A one-button game. Miss on purpose, fold a stream of bats, and feed every snake before the cave empties.">
  <meta name="theme-color" content="#110d1c">
  %SCRIPTS%
  %STYLES%
</head>
<body></body>
</html>
