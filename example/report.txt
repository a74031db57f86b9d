https://crumb.example/de/rye
  - the only copy
  - its canonical link was not followed: https://crumb.example/rye is declared to be in another language
  - kept apart from its translations: https://crumb.example/rye
https://crumb.example/oats
  - the only copy
  - its canonical link was not followed: it shares only 0% of the text with https://crumb.example/rye
https://crumb.example/rye
  - is named as preferred by the most copies, itself included
  - kept apart from its translations: https://crumb.example/de/rye
  alias http://planet.example/crumb/rye
    - shares 94% of the text with https://crumb.example/rye
  alias https://crumb.example/2019/rye.html
    - redirects to https://crumb.example/rye, and has no text of its own
  alias https://crumb.example/rye?print=1
    - names https://crumb.example/rye as canonical, and shares 96% of the text
https://crumb.example/tag/bread
  - the only copy
  - kept apart from the posts that it quotes: https://crumb.example/oats, https://crumb.example/rye
