<!doctype html>
<html lang="en">
<head>
  <meta charset="utf-8">
  <meta name="viewport" content="width=device-width, initial-scale=1">
  <title>Leapfrogging Steam Rings</title>
  <meta name="description" content="Fly a steam ring out of a railway tunnel, threading other rings to slingshot ahead.">
  <link rel="icon" href="/icon.svg">
  %SCRIPTS%
  %STYLES%
</head>
<body></body>
</html>
