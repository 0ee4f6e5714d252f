<!doctype html>
<html lang="en">
<head>
  <meta charset="utf-8">
  <meta name="viewport" content="width=device-width, initial-scale=1">
  <title>Beating the Bounds</title>
  <meta name="description" content="Walk a parish boundary by a charter that is a thousand years old.">
  %SCRIPTS%
  %STYLES%
</head>
<body></body>
</html>
