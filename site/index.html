<!doctype html>
<html lang="en">
<head>
  <meta charset="utf-8">
  <meta name="viewport" content="width=device-width, initial-scale=1">
  <title>Clerks on the Endless Elevator</title>
  <meta name="description" content="A logic puzzle. Work out which car of the paternoster each clerk rode, and who went over the top.">
  <link rel="icon" href="/icon.svg">
  %SCRIPTS%
  %STYLES%
</head>
<body></body>
</html>
