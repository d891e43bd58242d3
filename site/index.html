<!doctype html>
<html lang="en">
<head>
  <meta charset="utf-8">
  <meta name="viewport" content="width=device-width, initial-scale=1">
  <title>How Fast Is It Spinning?</title>
  <meta name="description" content="A levitating disc fools two cameras. Find the one speed that explains both.">
  %SCRIPTS%
  %STYLES%
</head>
<body></body>
</html>
