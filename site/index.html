<!doctype html>
<html lang="en">
<head>
  <meta charset="utf-8">
  <meta name="viewport" content="width=device-width, initial-scale=1">
  <title>Pools for the Tadpoles</title>
  <meta name="description" content="A puzzle of leaves and rain. Arrange a bromeliad so that its pools are just as deep as its tadpoles need.">
  <meta name="theme-color" content="#0d241d">
  <link rel="icon" href="/icon.svg" type="image/svg+xml">
  %SCRIPTS%
  %STYLES%
</head>
<body></body>
</html>
