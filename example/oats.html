<!doctype html>
<html lang="en">
<title>Oats on top | Crumb</title>
<link rel="canonical" href="/rye">
<nav><a href="/">Crumb</a> <a href="/tag/bread">Bread</a></nav>
<h2>Oats on top</h2>
<p>Roll the shaped loaf on a damp cloth first, and the oats will stay on.</p>
