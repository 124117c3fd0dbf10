<!doctype html>
<meta charset="utf-8">
<meta name="viewport" content="width=device-width, initial-scale=1">
<title>The walk's sightings</title>
<style>
  body { font: 1.1rem/1.5 system-ui, sans-serif; margin: 2rem; }
  section { margin-top: 2rem; border-top: 1px solid #bbb; }
  figure { display: inline-block; vertical-align: top; width: 240px; margin: 0 1rem 1rem 0; }
  img { display: block; object-fit: contain; background: #eee; }
  figcaption { font-size: 0.9rem; white-space: pre-wrap; overflow-wrap: anywhere; }
</style>
<h1>The walk's sightings</h1>
