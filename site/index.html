<!doctype html>
<html lang="en">
<head>
  <meta charset="utf-8">
  <meta name="viewport" content="width=device-width, initial-scale=1">
  <meta name="description" content="Draw a state diagram, find its unhandled events and look-alike states, and get test scripts that travel every arrow.">
  <title>State Machine Test Planner</title>
  %SCRIPTS%
  %STYLES%
</head>
<body></body>
</html>
