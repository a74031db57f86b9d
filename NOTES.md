# Notes

## Open questions
None.

## Rules that must always hold
1. Pages with substantially different text, which means that less than 70% of either's is in the other, are never one result, whatever address they name or I rule. Only a bare "this page has moved" notice joins a page that it doesn't resemble. A page that shows a whole post never does, even with an empty `<main>` and a redirect, within README.md's limits.
2. Every chosen address is a page in my crawl, even when claims form a loop.
3. Declared translations stay separate results, whatever I rule.
4. A page that merely quotes several posts is never in one result with any of them, even if they begin with the same sentence, within README.md's limits.
5. No page goes missing or shows twice: each is a result, an alias of one result, or reported as left out.
6. Neither the order in which pages were crawled nor the order of my rulings changes the answer.
7. A post and its print view are one result, though the post ends with a few teasers for others, or both do and the print view has another title. Rule 9 comes first.
8. A list that shows a post never takes that post's address, unless a believed claim leads there, within README.md's limits. That holds even if the post says noindex.
9. Pages that I rule apart are never in one result, whatever leads from one to the other.
10. `original` and `mirror` never change which pages are together, and never give an address to a notice or a page that only lists the post.
11. Saying noindex never changes which pages are together, and its step changes nothing where no page says it.

## Other rules
These add to README.md, and use its terms.

### Reading the crawl
- Two addresses are one if they differ only in the case of the scheme or host, a user name, a default port, dot segments, needless escapes or a fragment. If the list has both, the first alphabetically is kept, and the other is left out.
- A file is left out if its path leaves the crawl's folder or goes through a symbolic link.
- A page is read as UTF-16 if it has that byte-order mark, as UTF-8 if it's valid, and otherwise in its declared charset or Windows-1252.
- Text and tags inside `<noscript>`, `<noframes>`, `<noembed>`, `<textarea>`, `<template>`, `<iframe>` and `<svg>` aren't the page's own, so a refresh or a robots tag there is ignored. An HTML comment that never ends takes the rest of the page.
- If a page has a `<main>` or a `role="main"`, only the text in it counts. But one with no element or text in it is ignored, if the page's next text is a heading, skipping menus, sidebars and the site's header.
- A `<header>` is dropped as the site's, unless it's in a `<main>`, an `<article>`, a `<section>`, or an element named `post` or `entry`.
- Readers' comments are known by the class or id `comments`, `commentlist`, `comment-list` or `comments-area`. Under any other name they count as text, even a bare `comment`, since a forum's threads are made of those.
- A template's text is on over half of a host's distinct pages, or on a quarter if that's at least ten. A post's headline above that post's first 10 words is never dropped as template, unless those words are too. A page on any host also loses the template text that it shares with another page, if it has that page's longest passage of its own, in the same place.
- Case and punctuation never count. In Chinese and Japanese, each character is a word. In a run of Thai, Lao, Khmer or Burmese letters, marks and digits, a word starts at each that comes first, in Unicode's order, among the five around it, and a tie goes to the earlier. A run ends only at a word in another script, and no new word starts within two letters of either end. Titles, headings and addresses are still matched letter by letter.

### Short pages and dropped text
- A page of under 10 words is merged only by a claim, with a page that has the same words. One with no words is merged only as a notice, or with notices that lead to it. Where short pages' titles keep them apart, words such as "print" don't count, so "Print view" is no title. A claim that's refused for any of this alone has "too little text".
- Two pages aren't merged, even by a claim, if what was dropped from them may be different posts. The claim then has "too much text was dropped", or "too little text" under 10 words. Either of these signs is enough:
  - Each has a heading that its title repeats and the other lacks. It was dropped in a menu, a sidebar, the template or the unlabeled text outside `<main>`, which had over 30% of the characters that it and the kept text have together. Between hosts, this holds only if neither has a headline left.
  - They're on one host, their headlines or titles differ, and each had over 30% of its characters in dropped parts that the other lacks. Titles don't differ if one contains the other, or a headline that the other page shows. Scripts, styles and labeled parts outside `<main>` don't count.

### Claims and notices
- A refresh is a redirect if it leads elsewhere within 30 seconds, and it overrides the page's canonical links.
- A page that redirects is a notice if it has under 10 words, or at most 50 that include "moved" or a form of "redirect", unless its `<main>` is wordless and over 50 unlabeled words are outside it. A notice with neither word isn't followed if over 300 characters were dropped along with a heading that its title repeats and its target lacks, since that may be a post. One whose target wasn't crawled is its own result, and a loop of notices is one result.
- A canonical link is ignored if it's inside the content, if the page's others disagree, or if it leads outside the crawl or only to notices.
- A host is careless about an address if at least two of its claims on it, and more than half, fail on their text. They're then all ignored, and those pages can still be merged as unclaimed copies. A `copy` is never taken for careless, and doesn't count in this record.
- The note of a broken loop stays with the page that first had the address, however often that moves.

### Translations
- Translations are declared by any page's hreflang links, other than x-default, or by different `lang` attributes: en-US differs from en-GB, but not from en. The `lang` on `<body>` counts where `<html>` has none, and a Content-Language tag never does.
- A page is the edition that its own hreflang links give its address, or else its canonical address, crawled or not.
- Where a page with no `lang` is missing from its own hreflang links, and has to have the same links as the page that it names, they count crawled or not and in any order.
- A copy of a page that has translations joins only the one that it names as canonical, or else the one that it's most like. If several are equally like it, it may join any.

### Quotes and teasers
- A page quotes a post if it has 80% of its text, not counting the post's teasers, or its headline as a heading along with its first 10 words. Those may start at any paragraph within the post's first 30 words, or at its first of 10 words or more. On a page with the post's own name, only that last counts. A page of under 10 words is never quoted.
- Two posts that begin alike are two quotes if the page has those words once for each, and either each has its own heading, or the page has all of the shorter and under 80% of that is in the longer. A post that only repeats its own first words doesn't quote two.
- Several equally prominent `<article>`s count as several posts, unless they end one post. They do if 70% of the words come before them, and they're less prominent than every heading from the headline to the post's text, in either of these layouts:
  - The title repeats the headline, and the post is in no `<article>`.
  - The headline stands above the first `<article>`, whatever the title. That one has no heading before its first 10 words, and holds the post's text. The next needs a heading at its start or above it, which has to be less prominent too.
- A post's teasers begin at the first of its other headings that is another post's headline, and they still count as its text. The name of the site or of a tag isn't such a headline, if the page with that headline goes straight on to a post's. Where a page repeats its own headline above its text, the last of those gives its prominence. A copy that has its headings, in the same order and prominence, and 90% of its text is one post even if it has several `<article>`s. The `<article>`s that end a post are teasers for this, crawled or not, but being like another such copy isn't enough.

### Lists and addresses
- For a page to only list a post, the two also have to be on one host and alike enough for a claim to merge them, and the post's address must look no more like a print view, tag page or mirror. It's no list if the last part of its path spells the post's headline, and its own address doesn't look like any of those. If each of two pages would list the other, as when a post shows the site's name, the post is the one whose headline stands closer above the text.
- A page that only lists a post is compared under the post's headline, and not under its own name. So is one that's no list only because its path spells that headline.
- The last part of a path is no sign of a print view, tag page or mirror if it spells, word for word, the page's headline or another heading that its title repeats. Case, punctuation, escapes, a final slash and an ending such as `.html` are ignored, though the ending `.print` is itself a sign. For rule 8's sake, a list's own name is no such excuse in finding that it only lists a post.
- For rule 8's sake, a post keeps its address from a list if its link, redirect or `copy` is refused for the sake of another page in the target's result. So it does if it names one list, and the address would go to another that no copy's claims lead to.

### Rulings and noindex
- The file of rulings is UTF-8, with spaces or tabs between its words. A comment takes a whole line, and may be indented. Repeating a ruling is harmless.
- A line is wrong if it has an unknown first word, the wrong number of addresses, a bad address or place, or one address twice. So is one that rules a place the other way or gives a page a second target, even if it's stale. Only the first wrong line is named. Wrong and stale lines are named as in `rulings.txt:3`.
- A place with no port covers its host on every port. One with a port covers only that port, and wins if their paths are the same.
- A place isn't stale if it covers any page, even a notice or one that a longer place decides. A page that was left out isn't in the crawl.
- If the page with the best standing can't gain the address, the best of the others may. If noindex then moves it again, the winner's reason names the page that the ruling chose.
- A `copy` whose TARGET is a notice leads where the notice does, and its reason names that page. A stale `copy` leaves the page's own claims in force, and a refused one doesn't.
- A claim is between two pages that are ruled apart if it names the other, or if a page with text reaches the other through notices. It gives no vote, and is neither right nor wrong in its site's record. If it also fails on its text or language, or its site would be careless without the `apart` lines, that's the explanation. If the two are a notice and its target, other pages' links lead through that notice, and are tested against the text.
- A claim on a third page is refused if that one's result already has a page that the claimant is ruled apart from. The explanation names that page, unless another there objects for another reason.
- A robots tag counts in the content too, unlike a canonical link, but one for a named robot, such as `googlebot`, is ignored. Commas separate its entries, and case and spaces around them don't count. An `index` entry or tag doesn't cancel a `noindex`, and "noindex nofollow" with no comma is neither.
- The usual preferences choose among several copies that allow indexing, and the winner "was chosen over" the old page, "which asks not to be indexed". Any result that still says noindex gains `asks not to be indexed` as its second reason, even a notice, and an alias never does. Both reasons have the code `noindex`.
