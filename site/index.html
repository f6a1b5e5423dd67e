<!doctype html>
<html lang="en">
<head>
  <meta charset="utf-8">
  <meta name="viewport" content="width=device-width, initial-scale=1">
  <title>Turning Down the Heat Overnight</title>
  <meta name="description" content="See whether a cooler night saves money, once the morning warm-up and a heat pump's backup heater are counted.">
  <link rel="icon" href="icon.svg">
  %SCRIPTS%
  %STYLES%
</head>
<body></body>
</html>
