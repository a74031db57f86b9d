https://crumb.example/rye	rye.html
https://crumb.example/rye?print=1	rye-print.html
http://planet.example/crumb/rye	rye-mirror.html
https://crumb.example/2019/rye.html	rye-old.html
https://crumb.example/de/rye	rye-de.html
https://crumb.example/oats	oats.html
https://crumb.example/tag/bread	tag-bread.html
