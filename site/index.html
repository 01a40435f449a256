<!doctype html>
<html lang="en">
<head>
  <meta charset="utf-8">
  <meta name="viewport" content="width=device-width, initial-scale=1">
  <title>Selector Taken Apart</title>
  <meta name="description" content="Breaks a CSS selector into steps, explains its specificity, and shows where each element stops matching.">
  %SCRIPTS%
  %STYLES%
</head>
<body></body>
</html>
