<!doctype html>
<html lang="en">
<head>
  <meta charset="utf-8">
  <meta name="viewport" content="width=device-width, initial-scale=1">
  <meta name="description" content="Nurse a cargo capsule through reentry, then open the crates to see what survived.">
  <title>Nine Minutes of Fire</title>
  %SCRIPTS%
  %STYLES%
</head>
<body></body>
</html>
