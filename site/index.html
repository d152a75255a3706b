<!doctype html>
<html lang="en" class="dark">
<head>
  <meta charset="utf-8">
  <meta name="viewport" content="width=device-width, initial-scale=1">
  <meta name="description" content="Plant test plots on burned ground, and work out the neighbor rules that decide what comes back.">
  <title>What Grows After Fire</title>
  %SCRIPTS%
  %STYLES%
</head>
<body></body>
</html>
