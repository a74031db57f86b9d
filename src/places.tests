fn place(written: Str) -> Place { Place.parse(written) else panic("a sample is a place") }

fn address(written: Str) -> Address { Address.parse(written) else panic("a sample is an address") }

fn covers(written: Str, page: Str) -> Bool { covering(address(page), 99).has(place(written)) }

test covers {
  "https://a.example/~ann", "https://a.example/~ann"         => true
  "https://a.example/~ann", "https://a.example/~ann/"        => true
  "https://a.example/~ann/", "https://a.example/~ann"        => true
  "https://a.example/~ann/", "https://a.example/~ann?p=1"    => true
  "https://a.example/~ann", "http://a.example/~ann/café/rye" => true
  "HTTP://A.Example:80/%7Eann#top", "https://a.example/~ann" => true
  "https://a.example", "https://a.example/?p=1"              => true
  "https://a.example", "https://a.example:8443/rye"          => true
  "https://a.example:8443", "http://a.example:8443/rye"      => true
  "https://a.example:8443", "https://a.example/rye"          => false
  "https://a.example/~ann", "https://a.example/~anna"        => false
  "https://a.example/~ann", "https://a.example/~Ann"         => false
  "https://a.example/~ann", "https://a.example/~ann%2Frye"   => false
  "https://a.example/~ann", "https://a.example/?p=/~ann"     => false
  "https://a.example/~ann", "https://a.example/old/~ann"     => false
  "https://a.example/~ann/rye", "https://a.example/~ann"     => false
  "https://a.example", "https://www.a.example/"              => false
  "https://a.example", "https://a.example.org/"              => false
}

test "a place is a whole address with no query" {
  written = each("a.example", "/~ann", "ftp://a.example/", "https://a.example/?p=1", "http://a/?")
  expect Place.parse(written) is none
}

test "the longest place comes first, up to the given size" {
  expect covering(address("https://a.example:81/b/c/d?e/f"), 4) == [
    place("https://a.example:81/b/c"),
    place("https://a.example/b/c"),
    place("https://a.example:81/b"),
    place("https://a.example/b"),
    place("https://a.example:81"),
    place("https://a.example"),
  ]
}
