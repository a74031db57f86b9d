#!/bin/sh
# Tests the output and exit codes of the built program, $PROGRAM. It runs in an empty folder.
set -eu

# Runs a command, saves what it prints in the files out and err, and checks its exit code.
expect_exit() {
  expected_code=$1
  shift
  code=0
  "$@" > out 2> err || code=$?
  if [ "$code" != "$expected_code" ]; then
    echo "$*: expected exit code $expected_code, but got $code: $(cat err)"
    exit 1
  fi
}

expect_text() {
  grep -qF -- "$2" "$1" || { echo "expected '$2' in $1, but got: $(cat "$1")"; exit 1; }
}

example=$(dirname "$0")/../example
expect_exit 0 "$PROGRAM" "$example"
diff "$example/report.txt" out
expect_exit 0 "$PROGRAM" --rulings "$example/rulings.txt" "$example"
diff "$example/ruled-report.txt" out

# html.parser gives up on a character number this long.
mkdir crawl
printf '&#1%09000d;' 0 > crawl/odd.html
printf 'https://a.example/\todd.html\n' > crawl/pages.tsv
expect_exit 1 "$PROGRAM" crawl
expect_text err "pages.tsv:1: left out: can't parse odd.html"

# No markup that's left open makes a page take time by the square of its size.
for unit in '<!--x>' '<![x>' '<!x' '<?x' '</a ' '<a ' '<a b=">' '&#' '<script>' '<meta charset'; do
  { yes "$unit" | head -n 200000; echo '<p>End'; } > crawl/odd.html
  expect_exit 0 timeout 30 "$PROGRAM" crawl
done

# Nor does a headline that's repeated.
for unit in '<h1>Rye</h1>' '<h1>Rye</h1>Sour' '<nav><h1>Rye</h1></nav>'; do
  { echo '<title>Rye</title>'; yes "$unit" | head -n 200000; } > crawl/odd.html
  expect_exit 0 timeout 60 "$PROGRAM" crawl
done

echo Private > secret
ln -s ../secret crawl/link.html
printf 'https://a.example/\tlink.html\n' > crawl/pages.tsv
expect_exit 1 "$PROGRAM" crawl
expect_text err 'pages.tsv:1: left out: "crawl/link.html"'

expect_exit 2 "$PROGRAM" missing
expect_text err 'no such file or folder'

# A report that's cut short mustn't pass for a whole one.
if [ -w /dev/full ]; then
  expect_exit 3 sh -c '"$0" "$1" > /dev/full' "$PROGRAM" "$example"
  expect_text err 'the output is incomplete'
fi

expect_exit 0 "$PROGRAM" --help
expect_text out usage
