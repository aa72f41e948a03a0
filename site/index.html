<!doctype html>
<html lang="en">
<head>
  <meta charset="utf-8">
  <meta name="viewport" content="width=device-width, initial-scale=1">
  <title>Straw Before They Ask</title>
  %SCRIPTS%
  %STYLES%
</head>
<body></body>
</html>
