<!doctype html>
<html lang="en">
<head>
  <meta charset="utf-8">
  <meta name="viewport" content="width=device-width, initial-scale=1">
  <title>Drawing With Gathered Sunlight</title>
  <meta name="description" content="Draw a curve on a vault’s dark floor, and see the mirrors that would gather sunlight along it.">
  <meta name="theme-color" content="#0d0b0a">
  <link rel="icon" href="/icon.svg">
  %SCRIPTS%
  %STYLES%
</head>
<body></body>
</html>
