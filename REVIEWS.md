# Reviews

## 2027-01-08, at 2f64e2a

### What I tried
I ran the built program on about 70 small crawls, aimed at noindex, lists, teasers, hreflang, notices, charsets and markup that's only text. I also tried odd lines and files (a pipe, a folder, random bytes, a 60 MB page), a linked folder, piped rulings and 40,000 pages. Then I ran 2,100 random crawls with rulings, each with and without noindex tags, and reshuffled. There, noindex never changed which pages were together, and the 561 addresses that it moved went to allowed copies, with the right reasons. Nothing panicked.

Below, addresses are on https://b.example unless a host is given. POST is `<h1>Rye</h1>` and a paragraph of 200 different words.

### Bugs, worst first

**1. A noindex staging copy or print view keeps the address, if the post's title doesn't repeat its headline.**
- Input: /rye is POST, titled "How to bake dark bread | Crumb", and names itself as canonical. /staging/rye is POST, titled "Rye", with `<meta name="robots" content="noindex">`.
- Right: /rye is the result. It's an identical copy that allows indexing, is no notice and has the same standing. This is the case that the ticket was written for.
- Got: /staging/rye is the result, with "is the post's own page, and not a list that shows it" and "asks not to be indexed". /rye is its alias, so the post drops out of the search.
- The same happens with the copy at /printer-friendly/rye or /rye?view=printer. Adding `original https://b.example/rye` and `mirror https://b.example/staging` changes nothing. With both pages titled "Rye", /rye wins. README.md's test for a list fits /rye here, but no limit warns that a post can be taken for one.

**2. A post with teasers is split from its print view, if its headline stands above its `<article>`.**
- Input: /rye is titled "Rye", with `<h1>Rye</h1><article><p>300 words</p></article><h2>You may also like</h2>` and then two cards such as `<article><h3>Oats</h3><p>12 words</p></article>`. /rye/print has the title, the headline and the 300 words, and names /rye as canonical.
- Right: one result, by rule 7. The title repeats the headline, 90% of the words come before the cards, and they're less prominent, so no limit applies.
- Got: two results. /rye is "kept apart from the posts that it quotes: https://b.example/rye/print", and the print view "does not hold the same posts".
- It's the same whether or not the cards' posts were crawled, and a `copy` ruling is refused. With the 300 words in a `<div>`, or the headline inside the `<article>`, they're one result.

**3. Two unrelated sites that use frames become one result.**
- Input: https://ann.example/ is titled "Ann's trains", and https://bob.example/ "Bob's bees". Each is a `<frameset>` with its own frame, and the stock `<noframes><body><p>This page uses frames, but your browser doesn't support them.</p></body></noframes>`.
- Right: two results, as with `<noscript>`. No browser shows those words, and the sites have nothing else in common.
- Got: Bob's site is an alias of Ann's, and "shares 100% of the text".

**4. A tag that's only text, in `<title>`, `<textarea>` or `<xmp>`, is obeyed.** In each case the right answer is the one for the same page with `&lt;` in place of `<`, since browsers read the two alike.
- /t and /t/print both have `<title>The <template> tag</title>` and the same 200 words, and the print view names /t. Got: two results, each "the only copy".
- /rye has a refresh to / and then that title, above POST. / has 100 other words. Got: /rye is an alias of /, and "has no text of its own", which breaks rule 1.
- /rye has `<textarea><!-- paste here</textarea>` above POST, and its print view names it. Got: two results, with "too little text".
- /rye ends with the sample `<xmp><meta name="robots" content="noindex"></xmp>`, and a mirror that escapes the sample names /rye. Got: the mirror "was chosen over https://b.example/rye, which asks not to be indexed". The ticket ignores tags that aren't the page's own.

**5. A labeled sidebar counts as text if its optional end tag is left out.**
- Input: /rye is `<table><tr><td class=sidebar>150 words<td>POST</table>`. /rye/print is POST, and names /rye.
- Right: one result, as it is once `</td>` is added. README.md says that sidebars are dropped.
- Got: two results, and "it shares only 57% of the text".

**6. Some declared charsets are ignored.**
- Input: a Thai page saved in its declared `windows-874`, and a UTF-8 mirror that names it. Or a Japanese one in `Windows-31J` or `x-sjis`.
- Right: one result, since NOTES.md reads a page in its declared charset. The same bytes under `tis-620` or `Shift_JIS` give that.
- Got: two results, and "it shares only 0% of the text".

### Gaps for the owner to decide
Each follows from README.md or NOTES.md, and I saw each happen.

A page drops out of the search:
- A noindex post whose only other copy is its archive keeps its address. That's the open question in NOTES.md. Yet an archive on another host does gain it.
- A slideshow of three photos, each with a short caption and a 10-second refresh to the next, is one result.
- A 200-word post with a refresh and no heading, outside a `<main>` that says "Subscribe now", becomes an alias of the home page.
- Two pages with different titles and the same 60 words of loading text are merged. So are two release notes that differ in one word and in a headline that's in a top-level `<header>`.

The wrong address wins:
- A stranger's copy that names itself as canonical beats an original that names nothing.
- An archive beats a post that's titled with just the site's name.
- The known fault is still there: a post loses to its archive when its claim is refused for the sake of a third page.

A page shows twice, or shows needlessly:
- On a blog of four posts, each with a print view, an unlabeled sidebar is on just half of the pages, so it isn't the template. With 120-word posts and an 80-word sidebar, every print view is split off, despite its canonical link.
- A notice at / that redirects to /en/, has no `lang` and is the x-default of its hreflang links stays a result. It's told that /en/ "is declared to be in another language".
- A print view with `lang="en"` and its post's hreflang links is called a translation of that post, if the post is `en-US`. It makes no difference that it names the post.
- Any stranger's hreflang links can split a post from its print view.
- A post that ends with two teasers is split from its print view if its title is just the site's name.
- A German notice of 11 words stays a result, since only English words mark a longer notice.

Other:
- A tag page with one post in full and a summary of another becomes the first post's alias.
- One byte in pages.tsv that isn't UTF-8 stops the whole run, and the line isn't named.
- A site that has moved is slow, since its notices all have the same text. With a post for each, 4,000 notices of 16 words took 6 seconds, 8,000 took 21 and 20,000 took 62.

## 2027-01-08, second review, at f2e8041

### What I tried
I looked where the first review didn't: real text in Thai, posts that share some text, translations that have moved, spellings of addresses and links, byte-order marks and CRLF, and large crawls of other shapes. That was about 100 small crawls, and 3,549 real pages of manuals. I also ran 1,500 random blogs, each again with one page repeated or the whole site mirrored. That never changed an earlier page's result, and split identical pages just once, after a case in README.md's limits (a post with a single teaser). Nothing panicked. The first review's bugs aren't repeated here.

Addresses and POST are as above. Unless it says otherwise, a post's title is its headline.

### Bugs, worst first

**1. A tag page of two whole posts is merged with one of them, if both begin with the same sentence.**
- Input: /rye is `<h1>Rye</h1>` and one paragraph: "This post is part of my series on baking bread at home." and then 500 words. /oats is `<h1>Oats</h1>` and one paragraph: that sentence and 60 other words. /tag/bread is `<h1>Bread</h1>` and both posts in full, each under its headline in an `<h2>`.
- Right: three results, by rule 4. The tag page has all of both posts and their headlines, so no limit applies. It's three if /oats begins with other words.
- Got: /tag/bread is an alias of /rye, and "shares 87% of the text".
- It can cost the post its address. Put the post at /2020/rye and the list at /, with `<h1>`s for its two headlines and no name of its own, and title all three "Crumb". Then / is the result, and the post is its alias.

**2. Different texts in Thai are taken for copies or quotes of each other.** For real text, I used the messages in the Thai translations of dpkg and GLib, one to a paragraph, and their English originals as the control. No message is in two different posts.
- Input: dpkg's messages, sorted and dealt in turn to /a and /b, which gives each over 30,000 characters and no headings. /b names /a as canonical.
- Right: two results, by SPEC.md's rule on substantially different text. In English it's two, and they share "only 24%".
- Got: /b is an alias of /a, and "shares 74% of the text".
- Ordinary lengths go wrong too. Take 20 posts of 300 characters and one of 10,500, whose print view names it and lacks its last 500. In all of 40 random draws, the long post was "kept apart from the posts that it quotes", though it quotes none. In 24 it was also split from its print view, which "does not hold the same posts". In English neither ever happened.
- Two sites with different titles, whose only text is "กำลังโหลด กรุณารอสักครู่" or the Chinese "正在加载中，请稍候片刻", are one result. With the same in English, "Loading, please wait", they're two.

**3. A post that includes the text of one other page is split from a print view that leaves it out.**
- Input: /ann is `<h1>Ann</h1>` and a 30-word biography. /rye is POST and then that biography. /rye/print is POST, and names /rye.
- Right: /rye and /rye/print are one result, as they are if /ann wasn't crawled. They share 86% and a headline. README.md's limit is for a post that quotes *several* others.
- Got: two results. /rye is "kept apart from the posts that it quotes: https://b.example/ann, https://b.example/rye/print". A `copy` ruling is refused.
- The same splits a post that ends with a quoted note from a mirror that lacks the note.

**4. One page that lists a whole blog makes the run take minutes.**
- Input: 5,000 posts of 500 words, with different headlines and no text in common. /all has each one's headline in an `<h2>`, with its first 30 words.
- Right: seconds. Without /all, the released program takes 1.8. README.md's slow cases are many copies, and many pages that share a headline or all of their text, and this is none of them.
- Got: 141 seconds. It's 6 for 1,000 posts, and 25 for 2,000.

**5. A page's old address is called its translation, and stays a result.**
- Input: /old says "This page has moved." and has a refresh to /rye. /rye is POST with `lang="en-US"`, and still has `<link rel="alternate" hreflang="en" href="/old">`.
- Right: one result, as it is with `lang="en"`. NOTES.md says that en-US doesn't differ from en.
- Got: two results. The redirect "was not followed: https://b.example/rye is declared to be in another language", and each is "kept apart from its translations", meaning the other.
- It also happens when /rye's own links are up to date and its `lang` is `en`, if its German translation still gives /old for both `en` and `en-US`. With just `en` there, /old is merged.

**6. Some markup isn't read as README.md and NOTES.md say, or as a browser reads it.**
- /rye has a refresh to /, and `<div><svg><path d="x"/></div>` above POST. / has 100 other words. A browser ends the drawing at `</div>`, and shows the post. Got: /rye is an alias of /, and "has no text of its own", which breaks rule 1. With no refresh, it's split from its print view.
- /rye is POST and then 150 words in `<div id="comments" class="wrapper">`, or in `<span id="comments">`. Or the 150 words are in a plain `<div>`, and POST is in `<app-post role="main">`. Its print view is POST, and names it. Right: one result, as with `<div id="comments">` or `<div role="main">`. Got: two, and "it shares only 57% of the text".
- A Russian page declares its charset only by `<?xml version="1.0" encoding="windows-1251"?>`, and a UTF-8 copy names it. Right: one result, as with a `<meta charset>`. Got: two, and "it shares only 0% of the text".

### Gaps for the owner to decide
Each follows from README.md or NOTES.md, and I saw each happen.

A page drops out of the search:
- US and UK editions that differ in a word, and both have `lang="en"`, are merged if their hreflang links say http and they were crawled as https.
- A noindex post passes its address to a full copy that redirects at once to a site outside the crawl.

The wrong address wins:
- A front page on b.example that shows one post beats that post on www.b.example.
- A copy on another host beats the original on print.example, since a word in the host counts as a sign of a print view.
- A print view that names its post, but has a 20-second refresh to a page that wasn't crawled, can win by its shorter address.
- `copy A B` makes a loop if B names A as canonical, and then A can still win by its shorter address.

A page shows twice, or shows needlessly:
- A post with two teasers and an early `<h2>Ingredients</h2>` is split from its print view as soon as any site in the crawl has a page headed "Ingredients".
- A post is split from its print view by 150 words in a `<div hidden>`, or if their `lang`s are zh-Hans and zh-Hans-CN.
- A notice isn't merged if its link has `%27`, `%28` or `[` where the crawled address has `'`, `(` or `%5B`.
- A photo page of under 10 words that names no canonical address shows once for http and once for https.

Other:
- A front page becomes its first post's alias if that `<article>` has an `<h2>`, and the rest have `<h3>`s and weren't crawled. So does a tag page whose `<article>`s are all inside another.
