<!doctype html>
<html lang="en">
<head>
  <meta charset="utf-8">
  <meta name="viewport" content="width=device-width, initial-scale=1">
  <title>The Clockwork Nautilus</title>
  <meta name="description" content="A one-button game. Flood and drain the chambers of a brass shell to steer it through a reef.">
  <meta name="theme-color" content="#061826">
  <link rel="icon" href="/icon.svg">
  %SCRIPTS%
  %STYLES%
</head>
<body></body>
</html>
