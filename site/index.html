<!doctype html>
<html lang="en">
<head>
  <meta charset="utf-8">
  <meta name="viewport" content="width=device-width, initial-scale=1">
  <title>One More False Summit</title>
  <meta name="description" content="Find the highest peak of an unmapped range before dark, with only a sighting level.">
  <link rel="icon" href="icon.svg">
  %SCRIPTS%
  %STYLES%
</head>
<body>
  <p id="needs">This game needs a browser with scripts and WebAssembly turned on.</p>
  <script>
    // These bytes are an empty module. A browser that can't compile it stops here.
    new WebAssembly.Module(new Uint8Array([0, 97, 115, 109, 1, 0, 0, 0]));
    document.getElementById("needs").remove();
  </script>
</body>
</html>
