<!doctype html>
<html lang="en">
<title>Moved</title>
<meta http-equiv="refresh" content="0; url=/rye">
<p>This post has moved.</p>
