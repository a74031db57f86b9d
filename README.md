# One Address Per Page

Decides which pages in a small search engine's crawl are the same document, and prints one address for each, with its aliases and the reasons. It merges print views, mirrors and redirects. It keeps apart translations, tag pages that quote several posts, and different pages that carelessly name the same canonical address.

## Running it

Building needs Stet, Python 3.11 or later, and a C compiler. Keep the folder main.foreign beside the program.

    stet release
    out/main example
    out/main --json example
    out/main --rulings example/rulings.txt example

A crawl is a folder of saved HTML with a list, pages.tsv. Each line has a page's address, a tab, and its file's path inside the folder. [example/](example/) is one, and this is from [its report](example/report.txt):

    https://crumb.example/oats
      - the only copy
      - its canonical link was not followed: it shares only 0% of the text with https://crumb.example/rye
    https://crumb.example/rye
      - is named as preferred by the most copies, itself included
      - kept apart from its translations: https://crumb.example/de/rye
      alias http://planet.example/crumb/rye
        - shares 94% of the text with https://crumb.example/rye

`--json` prints a line for each document, with `address`, `reasons` and `aliases`. An alias has its own `address` and `reasons`. A reason has a `message` and a `code`: `only_copy`, `preferred`, `claim_loop`, `same_text`, `canonical`, `redirect`, `claim_refused`, `translation`, `roundup`, `ruling` or `noindex`.

The exit code is 1 if some lines of the list were left out, which are named on standard error while the rest are still decided. It's 2 for a wrong command line, an unreadable list, or rulings that are unreadable or wrong, and 3 if output was lost.

## Overruling it

`--rulings FILE` reads one ruling from each line, with spaces or tabs between its words. Blank lines and those that begin with `#` are skipped, and the order never matters. This is [example/rulings.txt](example/rulings.txt):

    # The blog has closed, and its rye post now lives on the planet.
    mirror https://crumb.example/
    original https://planet.example/crumb/

    copy https://crumb.example/rye?print=1 http://planet.example/crumb/rye
    apart https://crumb.example/2019/rye.html https://crumb.example/rye

And this is from [the report that it gives](example/ruled-report.txt):

    http://planet.example/crumb/rye
      - was chosen over https://crumb.example/rye by your rulings
      alias https://crumb.example/rye
        - shares 94% of the text with http://planet.example/crumb/rye

- **`original PLACE`** and **`mirror PLACE`** choose among copies, and never change which pages are together. A place is a whole address with no query. It covers that host's pages, http or https, at or below its path: /~ann covers /~ann?p=1 and /~ann/rye, but not /~anna. The longest place that covers a page gives its standing. Original is best, then unruled, then mirror. A document's address goes to its page with the best standing, if that beats the page chosen so far, whatever the claims. The usual preferences break ties, and a notice or a page that only lists the post never gains an address this way.
- **`copy PAGE TARGET`** is a claim that replaces PAGE's own canonical links and redirect. It's tested against the text like any other, so it can't merge different text or translations. It's never taken for careless, and doesn't count in its site's record.
- **`apart PAGE PAGE…`** keeps every two of those pages in different results, notices included. Other copies join one of them. A claim between them counts for nothing, even a `copy`.

A place that covers no page, an address that isn't a page in the crawl, and a `copy` whose PAGE is a notice are *stale*. Each is named on standard error, as in `rulings.txt:3`, and ignored, with no change to the exit code. The rest of an `apart` line still holds.

A *wrong* line is named in the same way, and there's no report. That's an unknown first word, the wrong number of addresses, a bad address or place, one address twice in a line, a place that's ruled both ways, or a page with two targets. Repeating a ruling is harmless.

## Pages that ask not to be indexed

A page *says noindex* if any `<meta name="robots">` has `noindex` or `none` as a comma-separated entry of its `content`. Case and spaces around an entry don't count. Tags for a named robot, such as `googlebot`, are ignored, as are those that aren't the page's own, as in `<noscript>`.

In a last step, after your rulings, a result whose page says noindex passes its address to a copy that doesn't, whatever the claims. That never changes which pages are together.

    https://crumb.example/rye
      - was chosen over https://crumb.example/rye/print, which asks not to be indexed
      alias https://crumb.example/rye/print
        - shares 100% of the text with https://crumb.example/rye

The copy's standing must be no worse, and the usual preferences choose among several. A notice is no copy. A page that only lists the post gains the address only if the believed claims of every copy in the result, other lists aside, lead to it. As when a ruling moves an address, other pages' reasons still name the old page, but "the posts that it quotes" are named by their final addresses.

If there's no such copy, the page keeps its address and gains a second reason, `asks not to be indexed`. An alias never does. Both reasons have the code `noindex`.

## How it decides

Python's html.parser reads each page, in a sandbox. Menus, sidebars, comments and the site's template are dropped, and what's left is compared by its three-word phrases. Comments are known by the class or id `comments`, `commentlist`, `comment-list` or `comments-area`. Under any other name they count as text, and that includes a bare `comment`, since a forum's threads are made of those.

Thai, Lao, Khmer and Burmese don't show where their words end. So in a run of their letters, a word starts at each letter that comes first, in Unicode's order, among the five around it. That makes about one word in five letters, wherever the spaces and paragraphs fall. Titles, headings and addresses are still matched letter by letter. In Chinese and Japanese, each character counts as a word.

A canonical link or a refresh redirect is a *claim*, which lowers the share of text that two pages need in common:

| | With a claim | Without |
|-|-|-|
| Their headlines don't conflict | 70% | 80% |
| They have different headlines | 90% | not merged |

Only a *notice*, which redirects and says little more than "moved", is taken at its word.

Two pages of at most 50 words on one host also stay apart if their titles differ, unless either title repeats a heading that both show. That tells apart the pages of a site that's built by scripts.

A page that quotes several posts is kept apart from them, even if they begin with the same sentence, and can be a copy only of a page that quotes the same ones. But a post that ends with teasers, as under "You may also like", is one post if its title repeats its headline, each of its other headings that is another post's headline is less prominent, and at least 70% of its words come before the first of those. Its teasers still count as text. A page with any title is one post too, if it shares at least 90% of the text with such a post, and has the same headings in the same order and prominence.

Among copies, it chooses the page that the believed claims lead to, then one that doesn't only list the post, and then the one that most copies name. After that it prefers an address that doesn't look like a print view, tag page or mirror, one with no query, https, and the shortest. /lino-print doesn't look like a print view if its headline is "Lino print".

A tag page or an archive that shows just one post, in full, is a copy of it. Such a page *only lists* the post if it has the post's headline as a heading but not in its title, and a copy on the same host has that headline in its title too, at an address that looks no more like a print view, tag page or mirror. But whatever its title, it's no list if the last part of its path spells that headline, and its own address doesn't look like any of those. [NOTES.md](NOTES.md) has the finer rules.

## What's proved and what's tested

The rules below are proved for every run that reaches its report, whatever the pages claim and whatever is ruled. They're about each page as the program read it. So three jobs that they share are only tested:

- Reading a page: its text without menus and templates, its title, headings, language, links and tags.
- Judging a page: which posts it quotes, whether it only lists a post, and its standing. A post can be taken for a list, and then the rules treat it as one.
- Parsing the rulings, and unifying an address's spellings.

**No page is lost.**

| Proved | Only tested |
|-|-|
| Each line of pages.tsv that isn't blank is counted as a page or as left out. No two pages have the same address. | That a good line isn't left out, and that a complaint names the right line. |
| The report shows each page that was read exactly once, as a result or an alias, and no other address as either. A result's aliases are just the pages that were merged with it. | The reasons, and writing the report as text or JSON. |
| Any order of the lines in pages.tsv is sorted to the same addresses and files. | That nothing else depends on their order, or on that of the rulings. |

**Different pages stay apart.** Each merge is checked against every page already in the result. These rules never require a merge, so it's only tested that real copies do get merged, and that a `copy` is followed.

| Proved | Only tested |
|-|-|
| Any two pages in a result, notices aside, share at least 70% of each one's phrases. | Turning text into phrases, which are compared by 64-bit hashes. |
| A notice has a refresh tag and at most 50 words. If it has 10 or more, one is from a short list, such as "moved". If it has none, at most 50 are outside its `<main>`. | That the merging goes by this finding, and that a notice joins only the page that it names. |
| Notices aside, two pages of at most 50 words on one host stay apart if both have titles and those differ, unless either title repeats a heading that both show. | Leaving words such as "print" out of a title, and finding a heading in it. |
| Two pages stay apart if any page's hreflang links name both, in different languages, by the addresses that were crawled. | Following a translation that has moved. |
| A page that's missing from its own hreflang links stays apart from each page that they name, with three exceptions for copies. Its `lang` is that link's language. Or the two have the same `lang`, or none, and the same links to crawled pages. Or it has no `lang`, has that page's links, and names only that page as canonical. | Which translation a copy joins. |
| Notices aside, two pages stay apart if their `lang` differs, as en does from de and en-US from en-GB, or if they call themselves different editions. | Finding which edition a page's hreflang links call it. |
| Notices aside, a page that quotes several posts stays apart from them, and from any page that doesn't quote just the same ones. A page that's counted as several `<article>`s always quotes several. | Telling teasers from quotes, and counting articles. |
| No result shows two pages that one `apart` line names. | That no two pages are printed with the same address, which this proof assumes, and that a claim between pages that are ruled apart counts for nothing. |

**An address moves only to a page that may have it.** These rules are each about one step. It's only tested that the last two steps are run, in this order, and that earlier steps ignore `original`, `mirror` and noindex.

| Proved | Only tested |
|-|-|
| Once pages are merged, a post is the alias of a page that only lists it only if it has a believed claim on a page in that result. | That a copy's claims lead to that very list, and that a list does get the address when they do. |
| Applying `original` and `mirror` leaves the same pages together. It moves an address only to a page with a better standing, and never to a notice or to a page that only lists the post. | That the best page does get the address. |
| Applying noindex leaves the same pages together, and changes nothing if no page says it. | |
| It moves an address only from a page that says noindex, to a copy that doesn't, whose standing is no worse and which isn't a notice. If any such copy wasn't taken for a list, the address does move. | Which of several copies wins. |
| It never puts a post that has no believed claim under a page that only lists it. | That a post with a believed claim goes under a list only if its claims lead there. |

It's also only tested which address wins in the first place, and that no crawl makes the program panic. The tests generate crawls with notices, menus, sidebars, templates, languages, noindex tags and two hosts, and lists and rulings in several orders. `stet prove --list-claims` prints the claims themselves.

## Limits

- An unlabeled sidebar is only recognized if it has its own element and the crawl has three different pages with it on one host. A mirror of those has to keep their markup. Otherwise it counts as text, and short posts beside a very long one are told apart only by their headlines.
- A post's own text can be dropped by mistake: as a sidebar if its element has a name such as `sidebar` or `menu`, or as the template if it's on most of its host's pages, beside three different texts. Its copies may then be split. Two such posts are kept apart if each one's title repeats a headline that was dropped with it, and they're on one host or have no headline left. On one host, different titles or headlines are usually enough. Otherwise pages are compared on what's left.
- So a post that leads every tag page of a tiny blog can be taken for the template, and a tag page with one more post then becomes that other post's alias. And a post with no heading is split from its mirror, if each site has a long sidebar under the site's name, and that name in its titles.
- A `<header>` straight inside `<body>` is the site's, even if the title repeats its heading. Such posts have no headline, so two form letters of over 50 words that differ in little else are merged.
- Pages that show the same words until their scripts run are still merged if those are over 50, if they're on different hosts, if their titles are the same or one has none, or if a title repeats a heading that both show, even the site's name. In turn, real copies of a short page are split if their titles differ and repeat no heading.
- A wordless `<main>` still hides the post if it holds any element, or the next text isn't a heading. Menus, sidebars and the site's header are skipped in finding that text, so a heading in one of them never counts. With a refresh, that page can pass for a notice if the post has 50 words or fewer. So can one whose `<main>` has a few words, however long the post outside it is, since a notice in a site's layout looks just like that.
- A post with teasers is still taken for a page that quotes several, and split from copies that aren't, if its title doesn't repeat its headline, or the teasers are as prominent as the headline or begin before 70% of its words, unless a copy with its headings meets the rule. In turn, a list can pass for one post if it has the title and headline of its long first post, or gives that post no heading, and the rest have lesser headings. An entry that's dropped as the site's template counts as none. And if a post with a single teaser misses the rule, a list of just those two posts looks like a copy of it. So can a list of two posts in a series, if the longer has teasers and each is titled with just the site's name.
- If a post's headline stands above its `<article>`, and its teasers are `<article>`s too, it's still taken for a list where it has a list's markup: if its text begins under a subheading that's no more prominent than the teasers, or if no lesser heading is in or above the first teaser.
- A print view with teasers, whose title doesn't repeat the headline, is still split from its post if it adds, loses or changes a heading, or shares under 90% of the text. That includes one that shows teasers that the post has in a sidebar. In turn, a tag page or another list with just the post's headings, as prominent, and 90% of its text becomes the post's alias, since a retitled print view looks just like that.
- A post that quotes several others without their headlines is taken for a list. A list that gives a post only a summary, or a passage from its middle, doesn't quote it. So unless its entries are `<article>`s, it may join another post that it shows in full. So may a list of two posts that share half of their text, which count as one, or of two that begin alike, if it has their first words only once. And posts that share a whole first paragraph can be split from their print views, if only the posts and a list of them show the site's name as a heading.
- A list can still win if the post's title doesn't repeat its headline, if the list's title does, if the post has the list's name as a heading between its headline and its text, or if the post's address has a word such as `print` or `tag` in it, other than in a last part that spells the headline. That leaves /lino-print-2, /lino-print/index.html and a post that's called just "Print". In turn, a print view at /rye-print doesn't look like one if its headline is "Rye (print)".
- A post whose title doesn't repeat its headline is still taken for a list of a copy whose title does, unless its path spells the headline and has no other word such as `print` or `tag`. So /rye and /?p=12 lose to a staging copy if the headline is "Sour rye", even under noindex or a `mirror` ruling. In turn, a list whose path spells the headline, as /topics/rye does "Rye", isn't known for one. And a headline doesn't count if it stands above a subtitle that the copy's title repeats, and that's longer or is all that the page's title lacks, since a site's name above a post looks just like that.
- A print view that has its post's hreflang links and lacks its `lang` is still called a translation, unless its canonical link names the post directly and none of the links differs. In turn, a translation with nearly the same text is merged if it meets those terms and is missing from its links.
- Two pages with the same text, `lang` and hreflang links are copies, if the links name only one of them, or call the other x-default. And any page's hreflang links, even on another host, can split a post from its print view.
- Nothing in a crawl shows which site copied which. Without a canonical link to the original, a mirror may win. A mirror or a print view that names itself as canonical beats an original that names nothing. An `original` or `mirror` ruling settles that.
- A list is only known for one if the post is on its host too. Otherwise its standing can gain it the address of a copy elsewhere. Any list that isn't known for one can also gain the address of a post that says noindex.
- Words in Thai, Lao, Khmer and Burmese aren't the real ones, so their count is an estimate. In Thai, Khmer and Burmese software messages it was 10 to 20% above that of the English on average, and no Lao prose was at hand to try. A short text can be off by half, and land on the other side of a limit such as 10 or 50 words. A run that only repeats one letter is one word.
- Only the saved HTML is read, so a noindex that was sent in an `X-Robots-Tag` header isn't seen.
- A host name has to be in ASCII (`xn--…`), or its page is left out.
- Fallback text in `<video>`, `<audio>`, `<canvas>` or `<object>` counts as the page's own.
- The crawl's text is held in memory. 52,000 pages of real manuals (670 MB) took about 3 minutes and 600 MB, and 100,000 generated ones 40 seconds and 1.4 GB. Time grows with the square of one document's copies, and with their length: 5,000 copies took 6 to 12 seconds for a page of 100 words, and 15 to 40 for one of 500. It also grows with the square of the pages that share a headline or all of their text, up to 90 seconds for 4,000, and with a title's length times its page's headings. 30,000 rulings made no measurable difference to 42,000 pages. But each page of an `apart` line names all the others, so one line of 3,000 pages took 600 MB and printed 200 MB.

These are known bugs.

- A tag that's only text, in `<title>`, `<textarea>` or `<xmp>`, is obeyed. It can hide a post, make it pass for a notice, or say noindex.
- An `<svg>` that isn't closed takes the rest of the page, so a post with a refresh can pass for a notice.
- A labeled sidebar counts as text if its optional end tag, such as `</td>`, is left out.
- `role="main"` and `id="comments"` are missed on elements such as `<span>` and `<app-post>`, and the latter also beside a class such as `wrapper`.
- A charset is ignored if it's called `windows-874`, `Windows-31J` or `x-sjis`, or is only in an XML declaration.
- A few words of Chinese or Japanese can count as 10, so two sites that only say "Loading, please wait" in Chinese are merged.
- A post that includes one other page's text, such as its author's biography, is split from a copy that leaves it out.
- A page's old address is called its translation, and stays a result, if an hreflang link still names it, as `en` where the page is `en-US`.
- One page that lists a whole blog makes the run slow, by the square of the posts: 141 seconds for 5,000, where it's 2 without that page.
