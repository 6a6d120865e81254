<!doctype html>
<html lang="en">
<head>
  <meta charset="utf-8">
  <meta name="viewport" content="width=device-width, initial-scale=1">
  <title>The Management Replies</title>
  <meta name="description" content="Answer a shabby resort's reviews. Apologize, deny, promise, or call it a tradition, and see who books next.">
  <link rel="icon" href="/icon.svg">
  %SCRIPTS%
  %STYLES%
</head>
<body></body>
</html>
