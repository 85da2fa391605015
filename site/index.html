<!doctype html>
<html lang="en">
<head>
  <meta charset="utf-8">
  <meta name="viewport" content="width=device-width, initial-scale=1">
  <title>Which House Is This</title>
  <meta name="description" content="Wake in the dark, unsure which of your six homes this is, and settle it by what you dare to reach for.">
  %SCRIPTS%
  %STYLES%
</head>
<body></body>
</html>
