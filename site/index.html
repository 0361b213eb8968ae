<!doctype html>
<html lang="en">
<head>
  <meta charset="utf-8">
  <meta name="viewport" content="width=device-width, initial-scale=1">
  <meta name="description" content="A puzzle in which every cartwheel spins the room a quarter turn, and the furniture falls.">
  <meta name="theme-color" content="#221a3d">
  <title>Dizzy After Cartwheels</title>
  %SCRIPTS%
  %STYLES%
</head>
<body></body>
</html>
