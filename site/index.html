<!doctype html>
<html lang="en">
<head>
  <meta charset="utf-8">
  <meta name="viewport" content="width=device-width, initial-scale=1">
  <title>Fossil Slice Separator</title>
  <meta name="description" content="Brush a few strokes of bone and rock onto a CT scan, and watch them grow into a fossil.">
  <link rel="icon" href="icon.svg">
  %SCRIPTS%
  %STYLES%
</head>
<body></body>
</html>
