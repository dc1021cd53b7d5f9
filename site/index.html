<!doctype html>
<html lang="en">
<head>
  <meta charset="utf-8">
  <meta name="viewport" content="width=device-width, initial-scale=1">
  <title>What is really blocking this</title>
  <meta name="description" content="An issue browser that sees through duplicates and chains of blockers to find work that can start today.">
  %SCRIPTS%
  %STYLES%
</head>
<body></body>
</html>
