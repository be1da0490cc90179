<!doctype html>
<html lang="en">
<head>
  <meta charset="utf-8">
  <meta name="viewport" content="width=device-width, initial-scale=1">
  <meta name="description" content="Schedule a front page until morning, and see how embargoes, expiries and pins push its stories around.">
  <title>Front Page Overnight</title>
  %SCRIPTS%
  %STYLES%
</head>
<body></body>
</html>
