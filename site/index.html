<!doctype html>
<html lang="en">
<head>
  <meta charset="utf-8">
  <meta name="viewport" content="width=device-width, initial-scale=1">
  <title>Pillars of the Salt Cave</title>
  <meta name="description" content="Two elephant herds scrape salt from a cavern, eating the very pillars that hold up its roof.">
  <meta name="theme-color" content="#130f17">
  <link rel="icon" href="/icon.svg">
  %SCRIPTS%
  %STYLES%
</head>
<body></body>
</html>
