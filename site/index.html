<!doctype html>
<html lang="en">
<head>
  <meta charset="utf-8">
  <meta name="viewport" content="width=device-width, initial-scale=1">
  <title>How to Flatter a Crow</title>
  <meta name="description" content="A word puzzle. Work out the grammar that a vain crow demands, from where she stops listening.">
  <link rel="icon" href="cheese.svg">
  %SCRIPTS%
  %STYLES%
</head>
<body></body>
</html>
