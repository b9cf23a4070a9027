<!doctype html>
<html lang="en">
<head>
  <meta charset="utf-8">
  <meta name="viewport" content="width=device-width, initial-scale=1">
  <title>Platelet Lifelines</title>
  <meta name="description" content="A made-up year in a blood bank, and the chains of swaps that could have saved its wasted platelets.">
  <link rel="icon" href="/icon.svg">
  %SCRIPTS%
  %STYLES%
</head>
<body></body>
</html>
