http://planet.example/crumb/rye
  - was chosen over https://crumb.example/rye by your rulings
  alias https://crumb.example/rye
    - shares 94% of the text with http://planet.example/crumb/rye
    - kept apart from its translations: https://crumb.example/de/rye
    - kept apart by your rulings from: https://crumb.example/2019/rye.html
  alias https://crumb.example/rye?print=1
    - is a copy of http://planet.example/crumb/rye by your rulings, and shares 94% of the text
https://crumb.example/2019/rye.html
  - the only copy
  - its redirect was not followed: your rulings keep it apart from https://crumb.example/rye
  - kept apart by your rulings from: https://crumb.example/rye
https://crumb.example/de/rye
  - the only copy
  - its canonical link was not followed: https://crumb.example/rye is declared to be in another language
  - kept apart from its translations: https://crumb.example/rye
https://crumb.example/oats
  - the only copy
  - its canonical link was not followed: it shares only 0% of the text with https://crumb.example/rye
https://crumb.example/tag/bread
  - the only copy
  - kept apart from the posts that it quotes: http://planet.example/crumb/rye, https://crumb.example/oats
