<!doctype html>
<html lang="en">
<head>
  <meta charset="utf-8">
  <meta name="viewport" content="width=device-width, initial-scale=1">
  <title>Teach Five Sardines</title>
  <meta name="description" content="Train five sardines a day, and see whether they can lead two hundred through the hoops.">
  %SCRIPTS%
  %STYLES%
</head>
<body></body>
</html>
