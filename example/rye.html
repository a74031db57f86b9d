<!doctype html>
<html lang="en">
<title>A first rye loaf | Crumb</title>
<link rel="canonical" href="/rye">
<link rel="alternate" hreflang="de" href="/de/rye">
<nav><a href="/">Crumb</a> <a href="/tag/bread">Bread</a></nav>
<h2>A first rye loaf</h2>
<p>Rye dough never turns smooth and springy the way wheat does, so there is no point in kneading it.
Stir the flour, water, salt and starter until nothing is dry, scrape the paste into a buttered tin,
and level it with a wet spoon.</p>
<p>It is ready for the oven when pinholes open on top. Bake it for an hour, wrap it in a towel, and
then comes the hard part: leave it alone until tomorrow, or the crumb will stick to your knife.</p>
