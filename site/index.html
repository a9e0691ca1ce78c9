<!doctype html>
<html lang="en">
<head>
  <meta charset="utf-8">
  <meta name="viewport" content="width=device-width, initial-scale=1">
  <title>Follow the Jollof</title>
  <meta name="description" content="Fan the aroma of your jollof through the market, and lead more hungry shoppers to your pot than your rival does.">
  <meta name="theme-color" content="#190f20">
  <link rel="icon" href="/icon.svg">
  %SCRIPTS%
  %STYLES%
</head>
<body></body>
</html>
