<!doctype html>
<html lang="en">
<head>
  <meta charset="utf-8">
  <meta name="viewport" content="width=device-width, initial-scale=1">
  <meta name="description" content="Identify a custom control from its behavior, try a working specimen, and report how the client's version differs.">
  <title>What Control Is This Really</title>
  %SCRIPTS%
  %STYLES%
</head>
<body></body>
</html>
