<!doctype html>
<html lang="en">
<head>
  <meta charset="utf-8">
  <meta name="viewport" content="width=device-width, initial-scale=1">
  <title>Goodnight Again, Uncle</title>
  <meta name="description" content="A chalk story about two uncles who wander by coin toss, and must say goodnight whenever they meet.">
  <link rel="icon" href="/icon.svg">
  %SCRIPTS%
  %STYLES%
</head>
<body></body>
</html>
