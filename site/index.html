<!doctype html>
<html lang="en">
<head>
  <meta charset="utf-8">
  <meta name="viewport" content="width=device-width, initial-scale=1">
  <title>Fuel, Time or Calm Seas</title>
  <meta name="description" content="Route a ship around a storm, and see every route that is best at some balance of fuel, time and calm seas.">
  %SCRIPTS%
  %STYLES%
</head>
<body></body>
</html>
