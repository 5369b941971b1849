<!doctype html>
<html lang="en">
<head>
  <meta charset="utf-8">
  <meta name="viewport" content="width=device-width, initial-scale=1">
  <title>Pump Station Duty Table</title>
  <meta name="description" content="Crosses pump test readings with pipe losses, to show the real flow from each pump combination at each water level.">
  %SCRIPTS%
  %STYLES%
</head>
<body></body>
</html>
