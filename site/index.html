<!doctype html>
<html lang="en">
<head>
  <meta charset="utf-8">
  <meta name="viewport" content="width=device-width, initial-scale=1">
  <meta name="description" content="Coax a buried megapode chick toward daylight, while two hushed commentators cover every scratch and nap.">
  <title>Live from Under the Ash</title>
  %SCRIPTS%
  %STYLES%
</head>
<body></body>
</html>
