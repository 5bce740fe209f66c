<!doctype html>
<html lang="en">
<head>
  <meta charset="utf-8">
  <meta name="viewport" content="width=device-width, initial-scale=1">
  <title>The Ice Cream Standoff</title>
  <meta name="description" content="Brake a rolling ice cream cart at the best spot on a crowded beach, knowing that your rivals will move in response.">
  <link rel="icon" href="/icon.svg">
  %SCRIPTS%
  %STYLES%
</head>
<body></body>
</html>
