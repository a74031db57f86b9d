fn spelling(written: Str) -> Text? { (try Address.parse(written)).text }

fn from_post(link: Str) -> Text? {
  post = try Address.parse("https://blog.example/2026/post?page=2")
  (try post.follow(link)).text
}

test "spellings of one address are unified" {
  expect spelling("HTTPS://Blog.Example:443") == "https://blog.example/"
  expect spelling("http://blog.example:80/a/../b#top") == "http://blog.example/b"
  expect spelling("http://blog.example/%7eann/caf%c3%a9") == "http://blog.example/~ann/caf%C3%A9"
  expect spelling("http://blog.example/~ann/café") == "http://blog.example/~ann/caf%C3%A9"
}

test "what a server may tell apart is kept" {
  written = "http://blog.example" + each(":443/", "/A", "/a/", "/a%2Fb", "/?b=1&a=2", "/?off=5%")
  expect spelling(written) == written
}

test "only whole web addresses are accepted" {
  expect spelling(each("", "/post", "blog.example", "ftp://blog.example/", "https://")) is none
}

test "links are followed as a browser would" {
  expect from_post("other") == "https://blog.example/2026/other"
  expect from_post(" ../ab\nout ") == "https://blog.example/about"
  expect from_post("//mirror.example") == "https://mirror.example/"
  expect from_post("#top") == "https://blog.example/2026/post?page=2"
  expect from_post("javascript:void(0)") is none
}

test "a unified address stays as it is" (link: Text) {
  if from_post(link) is some(text) { expect spelling(text) == text }
}
