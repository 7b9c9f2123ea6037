<!doctype html>
<html lang="en">
<head>
  <meta charset="utf-8">
  <meta name="viewport" content="width=device-width, initial-scale=1">
  <title>Where Lost Boots Go</title>
  <meta name="description" content="Chart a river's eddies and invisible borders, and find where a lost boot has gone.">
  <link rel="icon" href="/boot.svg">
  %SCRIPTS%
  %STYLES%
</head>
<body></body>
</html>
