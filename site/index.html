<!doctype html>
<html lang="en">
<head>
  <meta charset="utf-8">
  <meta name="viewport" content="width=device-width, initial-scale=1">
  <title>The Dredger's Recoil</title>
  <meta name="description" content="Build an island from a dredger that's pushed around by its own spray.">
  <meta name="theme-color" content="#0c2438">
  <link rel="icon" href="/icon.svg">
  %SCRIPTS%
  %STYLES%
</head>
<body></body>
</html>
