<!doctype html>
<html lang="en">
<head>
  <meta charset="utf-8">
  <meta name="viewport" content="width=device-width, initial-scale=1">
  <title>Geese to Market</title>
  <meta name="description" content="Walk a flock of geese across the country to the autumn fair.">
  %SCRIPTS%
  %STYLES%
</head>
<body></body>
</html>
