<!doctype html>
<html lang="en">
<head>
  <meta charset="utf-8">
  <meta name="viewport" content="width=device-width, initial-scale=1">
  <title>Frost in the Peach Orchard</title>
  <meta name="description" content="Hold an orchard fan to mix warm air onto peach blossoms, and make the warmth last until dawn.">
  %SCRIPTS%
  %STYLES%
</head>
<body></body>
</html>
