# Notes

## Open questions
- SPEC.md doesn't say how a crawl is saved. A file's name can't give back its address exactly, so a crawl is a folder with a list, pages.tsv, of addresses and files.
- It doesn't say what "substantially different" is. Here it means that less than 70% of either page's own text is in the other.
- Is a tag page that shows just one post, in full, a copy of that post? Here it is, since it doesn't quote several.

## Rules that must always hold
1. Pages with substantially different text are never one result, whatever address they name. Only a bare "this page has moved" notice joins a page that it doesn't resemble.
2. Every chosen address is a page in my crawl, even when claims form a loop.
3. Declared translations stay separate results.
4. A page that quotes several posts is never taken for a copy of one of them.
5. No page goes missing or shows twice: each is a result, an alias of one result, or reported as left out.
6. The order in which pages were crawled doesn't change the answer.
