<!doctype html>
<html lang="en">
<head>
  <meta charset="utf-8">
  <meta name="viewport" content="width=device-width, initial-scale=1">
  <title>Visiting Room Table Board</title>
  <meta name="description" content="Seats the families in a crowded prison visiting room, and shares shortened visits by clear, recorded rules.">
  <link rel="icon" href="/icon.svg">
  %SCRIPTS%
  %STYLES%
</head>
<body></body>
</html>
