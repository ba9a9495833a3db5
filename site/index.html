<!doctype html>
<html lang="en">
<head>
  <meta charset="utf-8">
  <meta name="viewport" content="width=device-width, initial-scale=1">
  <title>The Ice Breakup Pool</title>
  <meta name="description" content="Guess the minute when the river ice goes out, and see each guess as a floe that is as big as its chance.">
  %SCRIPTS%
  %STYLES%
</head>
<body></body>
</html>
