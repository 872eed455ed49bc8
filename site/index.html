<!doctype html>
<html lang="en">
<head>
  <meta charset="utf-8">
  <meta name="viewport" content="width=device-width, initial-scale=1">
  <meta name="description" content="Ruffle, comb and bounce a shaggy monster whose wet fur clumps, freezes and flings off snow.">
  <title>Shake Off the Winter</title>
  %SCRIPTS%
  %STYLES%
</head>
<body></body>
</html>
