<!doctype html>
<html lang="en">
<head>
  <meta charset="utf-8">
  <meta name="viewport" content="width=device-width, initial-scale=1">
  <title>Trace the Lighting Cable</title>
  <meta name="description" content="Follow a stage rig's power and control cables, and find the connection that explains its dead lamps.">
  %SCRIPTS%
  %STYLES%
</head>
<body></body>
</html>
