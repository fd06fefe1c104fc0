<!doctype html>
<html lang="en">
<head>
  <meta charset="utf-8">
  <meta name="viewport" content="width=device-width, initial-scale=1">
  <meta name="description" content="Whirl a river dragon around the clouds, and pull tight to wring out rain.">
  <meta name="theme-color" content="#173f5f">
  <link rel="icon" href="/icon.svg">
  <title>The Cloud Wringer</title>
  %SCRIPTS%
  %STYLES%
</head>
<body></body>
</html>
