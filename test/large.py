#!/usr/bin/env python3
"""Runs the built program on a careless blog whose right answer is known, listed in two orders.

The blog has a long unlabeled sidebar, and every page names the home page as canonical. An argument
sets the number of posts, each of which adds about four pages. The third run adds three rulings for
each post, and in the last each post and its print view say noindex.
"""
import json
import os
import random
import subprocess
import sys
from pathlib import Path

POST_COUNT = int(sys.argv[1]) if len(sys.argv) > 1 else 1000
BLOG = "https://blog.example"
rng = random.Random(1)
crawl = Path("crawl")
lines = []


def prose(word_count):
    return "<p>" + " ".join(f"w{rng.randrange(5000)}" for _ in range(word_count)) + "</p>"


SIDEBAR = prose(400)


def framed(body):
    return f'<link rel=canonical href="{BLOG}/"><div>{SIDEBAR}</div><div>{body}</div>'


def save(address, html):
    name = f"{len(lines)}.html"
    (crawl / name).write_text(html)
    lines.append(f"{address}\t{name}\n")
    return address


def run(*options):
    (crawl / "pages.tsv").write_text("".join(lines))
    return subprocess.check_output([os.environ["PROGRAM"], "--json", *options, crawl])


def results(*options):
    documents = [json.loads(line) for line in run(*options).splitlines()]
    return {each["address"]: {alias["address"] for alias in each["aliases"]} for each in documents}


crawl.mkdir()
posts = [f"<h2>Post {n}</h2>{prose(rng.randrange(40, 1500))}" for n in range(POST_COUNT)]
expected = {}
for n, post in enumerate(posts):
    expected[save(f"{BLOG}/{n}", framed(post))] = {
        save(f"{BLOG}/{n}/print", post + "<p>Printed today"),
        save(f"https://planet.example/blog/{n}", "<p>From the blog" + post),
        save(f"{BLOG}/old/{n}", f'<meta http-equiv=refresh content="0;url=/{n}">'),
    }

roundups = {save(f"{BLOG}/", framed("".join(posts[:3])))}
for n in range(POST_COUNT // 5):
    roundups.add(save(f"{BLOG}/tag/{n}", framed("".join(rng.sample(posts, 2)))))
expected |= {address: set() for address in roundups}

output = run()
documents = [json.loads(line) for line in output.splitlines()]
assert len(documents) == len(expected), f"{len(documents)} documents, not {len(expected)}"
for document in documents:
    address = document["address"]
    assert {alias["address"] for alias in document["aliases"]} == expected[address], document
    is_roundup = any(reason["code"] == "roundup" for reason in document["reasons"])
    assert is_roundup == (address in roundups), document

rng.shuffle(lines)
assert run() == output, "the order of the list changed the answer"

rulings = []
for n in range(POST_COUNT):
    post, mirror, notice = f"{BLOG}/{n}", f"https://planet.example/blog/{n}", f"{BLOG}/old/{n}"
    rulings += [f"original {mirror}\n", f"copy {post}/print {post}\n", f"apart {notice} {post}\n"]
    del expected[post]
    expected |= {mirror: {post, f"{post}/print"}, notice: set()}

rng.shuffle(rulings)
Path("rulings.txt").write_text("".join(rulings))
assert results("--rulings", "rulings.txt") == expected, "the rulings weren't followed"

files = dict(line.split() for line in lines)
for n in range(POST_COUNT):
    post, mirror, notice = f"{BLOG}/{n}", f"https://planet.example/blog/{n}", f"{BLOG}/old/{n}"
    for address in post, f"{post}/print":
        file = crawl / files[address]
        file.write_text("<meta name=robots content=noindex>" + file.read_text())
    del expected[notice]
    expected[mirror].add(notice)

assert results() == expected, "a copy that allows indexing wasn't preferred"
