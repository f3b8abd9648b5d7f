<!doctype html>
<html lang="en">
<head>
  <meta charset="utf-8">
  <meta name="viewport" content="width=device-width, initial-scale=1">
  <title>Look, Cover, Spell</title>
  <meta name="description" content="A spelling drill that finds the letters a child gets wrong, and tests the same pattern in new words.">
  <link rel="icon" href="icon.svg">
  %SCRIPTS%
  %STYLES%
</head>
<body></body>
</html>
