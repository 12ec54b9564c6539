<!doctype html>
<html lang="en">
<head>
  <meta charset="utf-8">
  <meta name="viewport" content="width=device-width, initial-scale=1">
  <title>Hold On for the Handcart</title>
  <meta name="description" content="Dribble a ball up a busy street, where everyone must freeze for passing carts while the ball keeps rolling.">
  %SCRIPTS%
  %STYLES%
</head>
<body></body>
</html>
