<!doctype html>
<html lang="en">
<head>
  <meta charset="utf-8">
  <meta name="viewport" content="width=device-width, initial-scale=1">
  <title>The Road Remembers Colors</title>
  <meta name="description" content="Race on a road that's drawn from an urn, where every color you drive over becomes more likely ahead.">
  <meta name="theme-color" content="#191546">
  <link rel="icon" href="icon.svg">
  %SCRIPTS%
  %STYLES%
</head>
<body></body>
</html>
