<!doctype html>
<html lang="en">
<head>
  <meta charset="utf-8">
  <meta name="viewport" content="width=device-width, initial-scale=1">
  <meta name="description" content="Fly a ski jump with the pointer, and read the ribbons of wind to stay just short of losing lift.">
  <title>Leaning on the Air</title>
  %SCRIPTS%
  %STYLES%
</head>
<body></body>
</html>
