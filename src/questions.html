<!doctype html>
<meta charset="utf-8">
<meta name="viewport" content="width=device-width, initial-scale=1">
<title>Which butterflies are these?</title>
<style>
  body { font: 1.1rem/1.5 system-ui, sans-serif; max-width: 60rem; margin: 2rem auto; padding: 0 1rem; }
  h2 { margin-top: 3rem; padding-top: 1rem; border-top: 1px solid #bbb; }
  figure { margin: 1.5rem 0; }
  img { max-width: 100%; max-height: 90vh; }
</style>
<h1>Which butterflies are these?</h1>
