<!doctype html>
<html lang="en">
<head>
  <meta charset="utf-8">
  <meta name="viewport" content="width=device-width, initial-scale=1">
  <title>When the Follower Jumps</title>
  <meta name="description" content="Reshape a cam and turn up the speed, to see how a smooth outline can throw its follower into the air.">
  %SCRIPTS%
  %STYLES%
</head>
<body></body>
</html>
