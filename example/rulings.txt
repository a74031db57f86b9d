# The blog has closed, and its rye post now lives on the planet.
mirror https://crumb.example/
original https://planet.example/crumb/

copy https://crumb.example/rye?print=1 http://planet.example/crumb/rye
apart https://crumb.example/2019/rye.html https://crumb.example/rye
