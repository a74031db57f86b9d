# One Address Per Page

A small search engine tends to show one blog post several times: as itself, a print view, a mirror and a tag page. This command reads the saved pages of a crawl, and decides which of them are the same document. It prints one *result* for each document, with the address to show, the other addresses as *aliases*, and the reasons. It keeps apart translations, tag pages that quote several posts, and different pages that carelessly name the same preferred address.

## Running it

You need Stet, Python 3.11 or later, and a C compiler. From this folder, build the program and run it on the crawl in [example/](example/):

    stet release
    out/main example

The second command prints this:

    https://crumb.example/de/rye
      - the only copy
      - its canonical link was not followed: https://crumb.example/rye is declared to be in another language
      - kept apart from its translations: https://crumb.example/rye
    https://crumb.example/oats
      - the only copy
      - its canonical link was not followed: it shares only 0% of the text with https://crumb.example/rye
    https://crumb.example/rye
      - is named as preferred by the most copies, itself included
      - kept apart from its translations: https://crumb.example/de/rye
      alias http://planet.example/crumb/rye
        - shares 94% of the text with https://crumb.example/rye
      alias https://crumb.example/2019/rye.html
        - redirects to https://crumb.example/rye, and has no text of its own
      alias https://crumb.example/rye?print=1
        - names https://crumb.example/rye as canonical, and shares 96% of the text
    https://crumb.example/tag/bread
      - the only copy
      - kept apart from the posts that it quotes: https://crumb.example/oats, https://crumb.example/rye

A crawl is a folder of saved HTML with a list, pages.tsv. Each line has a page's address, a tab, and its file's path inside the folder. If you move the program, keep the folder main.foreign beside it.

`out/main --json example` prints a line for each result, with `address`, `reasons` and `aliases`. An alias has its own `address` and `reasons`. A reason has a `message` and a `code`: `only_copy`, `preferred`, `claim_loop`, `same_text`, `canonical`, `redirect`, `claim_refused`, `translation`, `roundup`, `ruling` or `noindex`.

The exit code is 1 if some lines of the list were left out. Those are named on standard error, and the rest are still decided. It's 2 for a wrong command line, an unreadable list, or rulings that are unreadable or wrong, and 3 if output was lost.

## How it decides

Python's html.parser reads each page, in a sandbox. Menus, sidebars, readers' comments and the site's *template*, which is the text around most of its pages, are dropped. What's left is compared by its three-word phrases. A page's *headline* is the longest heading that its title repeats, or else its first at the top level.

A *claim* is a canonical link or a refresh redirect, by which a page names its preferred address. A claim is believed only if the text agrees, but it lowers the share of text that two pages need in common:

| | With a claim | Without |
|-|-|-|
| Their headlines don't conflict | 70% | 80% |
| They have different headlines | 90% | not merged |

Some kinds of page have their own rules, and [NOTES.md](NOTES.md) has the finer points.

- A *notice* redirects, and says little more than "moved". It's the only page that's taken at its word.
- Two pages of at most 50 words on one host stay apart if their titles differ, unless either title repeats a heading that both show.
- A page *quotes* a post if it has most of its text, or its headline and first words. One that quotes several is kept apart from them, and can be a copy only of a page that quotes the same ones.
- *Teasers* are the other posts that a post ends with, as under "You may also like". It's still one post if its title repeats its headline, the teasers' headings are less prominent, and 70% of its words come first. So is a copy with any title that has its headings and 90% of its text.
- A page *only lists* a post if it shows just that post in full, under a headline that's in the post's title and not in its own, as a month's archive may. Such a *list* is a copy of the post.

Among copies, it chooses the page that the believed claims lead to, then one that isn't a list, and then the one that most copies name. After that it prefers an address that doesn't look like a print view, tag page or mirror, one with no query, https, and the shortest.

## Overruling it

`--rulings FILE` reads one ruling from each line. Blank lines and those that begin with `#` are skipped, and the order never matters. This is [example/rulings.txt](example/rulings.txt):

    # The blog has closed, and its rye post now lives on the planet.
    mirror https://crumb.example/
    original https://planet.example/crumb/

    copy https://crumb.example/rye?print=1 http://planet.example/crumb/rye
    apart https://crumb.example/2019/rye.html https://crumb.example/rye

`out/main --rulings example/rulings.txt example` prints [a report](example/ruled-report.txt) in which the planet's copy has the post's address.

- **`original PLACE`** and **`mirror PLACE`** choose among copies, and never change which pages are together. A place is a whole address with no query. It covers that host's pages, http or https, at or below its path, so /~ann covers /~ann?p=1 and /~ann/rye, but not /~anna. The longest place that covers a page gives its *standing*: original is best, then unruled, then mirror. A page with a better standing takes the address whatever the claims, unless it's a notice or a list. The usual preferences break ties.
- **`copy PAGE TARGET`** is a claim that replaces PAGE's own. It's tested like any other, so it can't merge different text or translations.
- **`apart PAGE PAGE…`** keeps every two of those pages in different results, notices included. Other copies join one of them. A claim between them counts for nothing, even a `copy`.

A ruling is *stale* if its place covers no page, if it names a page that isn't in the crawl, or if it's a `copy` whose PAGE is a notice. It's named on standard error and ignored, with no change to the exit code, though the rest of an `apart` line still holds. A line that's malformed or contradicts another is *wrong*. It's named too, and there's no report.

## Pages that ask not to be indexed

A page *says noindex* if a `<meta name="robots">` has `noindex` or `none` among its entries. After your rulings, such a page passes its address to a copy that doesn't say it and whose standing is no worse, whatever the claims. That's never a notice, and it's a list only if the believed claims of every page in the result, lists and notices aside, lead there. If there's no such copy, the page keeps its address, and gains the reason `asks not to be indexed`.

When a ruling or noindex moves an address, other pages' reasons still name the old page. The exception is "the posts that it quotes", which are named by their final addresses.

## What's proved and what's tested

The rules below are proved for every run that reaches its report, whatever the pages claim and whatever is ruled. `stet prove --list-claims` prints their exact form. They're about each page as the program read and judged it, and these jobs are only tested:

- It reads a page's text, title, headings, language, links and tags, and drops its menus and template.
- It judges which posts a page quotes, what its teasers and articles are, whether it's a list, and its standing. A post that's taken for a list is treated as one.
- It parses the rulings, and unifies the spellings of an address.

### No page is lost

- Each line of pages.tsv that isn't blank is counted as a page or as left out, and no two pages have the same address.
- The report shows each page that was read exactly once, as a result or an alias, and no other address as either. A result's aliases are just the pages that were merged with it.
- Any order of the lines in pages.tsv is sorted to the same addresses and files.

It's only tested that no good line is left out, that a complaint names the right line, and that nothing else depends on the order of the lines or the rulings. The reasons, and writing the report as text or JSON, are only tested too.

### Different pages stay apart

- Any two pages in a result, notices aside, share at least 70% of each one's phrases.
- A notice has a refresh tag and at most 50 words. If it has 10 or more, one is from a short list, such as "moved". If it has none, at most 50 are outside its `<main>`.
- Notices aside, two pages of at most 50 words on one host stay apart if both have titles and those differ, unless either title repeats a heading that both show.
- Two pages stay apart if any page's hreflang links name both, in different languages, by the addresses that were crawled.
- A page that's missing from its own hreflang links stays apart from each page that they name, with three exceptions for copies. Its `lang` is that link's language. Or the two have the same `lang`, or none, and the same links to crawled pages. Or it has no `lang`, has that page's links, and names only that page as canonical.
- Notices aside, two pages stay apart if their `lang` differs, as en does from de and en-US from en-GB, or if they call themselves different editions.
- Notices aside, a page that quotes several posts stays apart from them, and from any page that doesn't quote just the same ones. A page that's counted as several `<article>`s always quotes several.
- No result shows two pages that one `apart` line names. This assumes that no two pages are printed with the same address, which is only tested.

These rules never require a merge. So it's only tested that real copies are merged, that a `copy` is followed, and that a claim between pages that are ruled apart counts for nothing. It's also only tested that the merging goes by what was found to be a notice, and that a notice joins only the page that it names. Tests alone cover turning text into phrases, which are compared by 64-bit hashes, leaving words such as "print" out of a title, finding a heading in one, following a translation that has moved, and finding which edition a page is or a copy joins.

### An address moves only to a page that may have it

- Once pages are merged, a post is the alias of a list only if it has a believed claim on a page in that result.
- Applying `original` and `mirror` leaves the same pages together. It moves an address only to a page with a better standing, and never to a notice or a list.
- Applying noindex leaves the same pages together, and changes nothing if no page says it. It moves an address only from a page that says noindex, to a copy that doesn't, whose standing is no worse and which isn't a notice. If any such copy wasn't taken for a list, the address does move. It never puts a post that has no believed claim under a list.

Each of these is about one step. It's only tested that the last two steps are run, in this order, and that earlier steps ignore `original`, `mirror` and noindex. It's also only tested which of the allowed pages wins at each step, that a list gets the address just when the claims lead to that very list, and that no crawl makes the program panic.

## Limits and known bugs

These are grouped by what you see. One that can show in two ways is under both. What's said of a tag page holds for an archive or a front page too.

### A page vanishes

It has become the alias of a different page, or was left out.

- **Unlabeled sidebars.** Short posts beside a very long sidebar that isn't recognized are told apart only by their headlines.
- **Dropped posts.** If two posts' own text is dropped by mistake, they're compared on what's left. They do stay apart if each title repeats a headline that was dropped, and they're on one host or have no headline left. On one host, different titles or headlines are usually enough.
- **Tiny blogs.** A post that leads every tag page can be taken for the template, and a tag page with one more post then becomes that other post's alias.
- **Headers.** A `<header>` straight inside `<body>` is the site's, even if the title repeats its heading. Such posts have no headline, so two form letters of over 50 words that differ in little else are merged.
- **Pages built by scripts.** Pages that show the same words until their scripts run are merged if those are over 50, if they're on different hosts, if their titles are the same or one has none, or if a title repeats a heading that both show, even the site's name.
- **A stray `<main>`.** A wordless `<main>` hides the post if it holds any element, or if the next text outside menus, sidebars and the site's header isn't a heading. With a refresh, the page can pass for a notice if the post has 50 words or fewer, or at any length if the `<main>` has a few words.
- **Tag pages that look like a post with teasers.** One can pass for one post if it has the title and headline of its long first post, or gives that post no heading, and the rest have lesser headings. An entry that's dropped as the template counts as none. A tag page with just a post's headings, as prominent, and 90% of its text becomes its alias too.
- **Tag pages of two posts.** One can be merged with a post if that post has a single teaser for the other and misses the rule for teasers, or if the two share half of their text. It can if they begin alike and it has their first words only once. It also can if they're in a series, the longer has teasers, and each is titled with just the site's name.
- **Summaries.** A tag page that gives a post only a summary, or a passage from its middle, doesn't quote it. Unless its entries are `<article>`s, it may join another post that it shows in full.
- **Translations.** One with nearly the same text is merged if it has no `lang`, is missing from its hreflang links, has the original's links and names it as canonical. Two pages with the same text, `lang` and links are merged if the links name only one of them, or call the other x-default.
- **Host names.** A host name has to be in ASCII (`xn--…`), or its page is left out.
- **Bug: tags that are only text.** A tag in `<title>`, `<textarea>` or `<xmp>` is obeyed. It can hide a post, make it pass for a notice, or say noindex.
- **Bug: an open `<svg>`.** One that isn't closed takes the rest of the page, so a post with a refresh can pass for a notice.
- **Bug: Chinese and Japanese.** A few words can count as 10, so two sites that only say "Loading, please wait" in Chinese are merged.

### A page shows twice

A copy is split from its post, and is a result of its own.

- **Unlabeled sidebars.** One counts as text unless it has its own element, and the crawl has three different pages with it on one host. A mirror of those has to keep their markup.
- **Dropped posts.** A post's own text can be dropped as a sidebar, if its element has a name such as `sidebar` or `menu`. It can be dropped as the template if it's on most of its host's pages, beside three different texts.
- **Posts with no heading.** One is split from its mirror if each site has a long sidebar under the site's name, and that name in its titles.
- **Short pages.** Copies of a short page are split if their titles differ and repeat no heading.
- **Teasers.** A post is taken for a page that quotes several if its title doesn't repeat its headline, or if its teasers are as prominent as the headline or begin before 70% of its words. It's spared if a copy with its headings meets the rule.
- **Teasers in `<article>`s.** The same happens to a post whose headline stands above its `<article>`, if its text begins under a subheading that's no more prominent than the teasers, or if no lesser heading is in or above the first teaser.
- **Print views with teasers.** One whose title doesn't repeat the headline is split if it adds, loses or changes a heading, or shares under 90% of the text. That includes one that shows teasers that the post has in a sidebar.
- **Shared text.** A post that quotes several others without their headlines is taken for a tag page. Posts that share a whole first paragraph can be split from their print views, if only the posts and their tag page show the site's name as a heading.
- **Hreflang links.** A print view that has its post's links and lacks its `lang` is called a translation, unless its canonical link names the post directly and none of the links differs. Any page's links, even on another host, can split a post from its print view.
- **Thai, Lao, Khmer and Burmese.** Their word counts are estimates. In Thai, Khmer and Burmese software messages they were 10 to 20% above the English, and Lao prose wasn't tried. A short text can be off by half, and land on either side of a limit such as 10 or 50 words. A run that only repeats one letter is one word.
- **Fallback text.** Text in `<video>`, `<audio>`, `<canvas>` or `<object>` counts as the page's own.
- **Bug: missing end tags.** A labeled sidebar counts as text if its optional end tag, such as `</td>`, is left out.
- **Bug: missed labels.** `role="main"` and `id="comments"` are missed on elements such as `<span>` and `<app-post>`, and the latter also beside a class such as `wrapper`.
- **Bug: charsets.** A charset is ignored if it's called `windows-874`, `Windows-31J` or `x-sjis`, or is only in an XML declaration.
- **Bug: included text.** A post that includes one other page's text, such as its author's biography, is split from a copy that leaves it out.
- **Bug: old addresses.** A page's old address is called its translation, and stays a result, if an hreflang link still names it, as `en` where the page is `en-US`.

### The wrong address wins

- **Mirrors.** Nothing in a crawl shows which site copied which, so without a canonical link to the original, a mirror may win. A mirror or a print view that names itself as canonical beats an original that names nothing. An `original` or `mirror` ruling settles that.
- **Lists that aren't recognized.** A list can win if the post's title doesn't repeat its headline, if the list's title does, or if the post has the list's name as a heading between its headline and its text. It can if its own path spells the headline, as /topics/rye does "Rye".
- **Lists on another host.** A list is only known for one if the post is on its host too. Otherwise its standing can gain it the address of a copy elsewhere. Any list that isn't known for one can gain the address of a post that says noindex.
- **Addresses with `print` or `tag`.** A list can beat a post whose address has such a word, other than in a last part that spells the headline. That affects /lino-print-2, /lino-print/index.html and a post that's called just "Print". In turn, a print view at /rye-print doesn't look like one if its headline is "Rye (print)".
- **Posts that are taken for lists.** A post whose title doesn't repeat its headline loses to a copy whose title does, even under noindex or a `mirror` ruling, unless its path spells the headline and has no other word such as `print`. So /rye and /?p=12 lose to a staging copy if the headline is "Sour rye". The path doesn't help if the headline stands above a subtitle that the copy's title repeats, and that's longer or is all that the page's title lacks.
- **`X-Robots-Tag`.** Only the saved HTML is read, so a noindex that was sent in that header isn't seen.

### The run is slow

- **Large crawls.** The text is held in memory. 52,000 pages of real manuals (670 MB) took about 3 minutes and 600 MB, and 100,000 generated ones took 40 seconds and 1.4 GB.
- **Many copies.** Time grows with the square of one document's copies, and with their length. 5,000 copies took 6 to 12 seconds for a page of 100 words, and 15 to 40 for one of 500.
- **Shared headlines or text.** Time grows with the square of the pages that share a headline or all of their text, up to 90 seconds for 4,000. It also grows with a title's length times its page's headings.
- **Long `apart` lines.** Each page of such a line names all the others, so one of 3,000 pages took 600 MB and printed 200 MB. Otherwise, 30,000 rulings made no measurable difference to 42,000 pages.
- **Bug: a page that lists a whole blog.** Time grows with the square of the posts, and with their length. 1,000 posts of 100 to 500 words took 14 seconds of processor time. 5,000 posts of 500 words took 141 seconds, where it's 2 without that page.
