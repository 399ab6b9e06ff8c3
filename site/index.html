<!doctype html>
<html lang="en">
<head>
  <meta charset="utf-8">
  <meta name="viewport" content="width=device-width, initial-scale=1">
  <title>Factor Experiment Worksheet</title>
  <meta name="description" content="Test several settings at once, and see which effects your runs can and cannot tell apart.">
  %SCRIPTS%
  %STYLES%
</head>
<body></body>
</html>
