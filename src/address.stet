// Web addresses in one spelling, so that a link finds its page however either was written.
import url

pub type Address { pub readonly text: Text, pub readonly host: Text }

// Returns none unless `written` is a whole http or https address. Only spellings that every server
// treats alike are unified. Whether /a and /a/ are one page is for their text to show.
pub fn Address.parse(written: Str) -> Address? {
  repaired = try url.repair(written)
  parts = try url.parse(repaired)
  scheme = try parts.normalized_scheme()
  usual_port = try default_port(scheme)
  host = try parts.normalized_host()

  var text = "{scheme}://{host}"
  if parts.port is some(number) and number != usual_port { text.add(":{number}") }
  text.add(
    if parts.path.is_empty() { "/" } else { url.remove_dot_segments(unify_escapes(parts.path)) }
  )
  if parts.query is some(query) { text.add("?{unify_escapes(query)}") }
  Address { text, host }
}

// Returns where a link leads from this address, or none if that isn't a web address.
pub fn Address.follow(self, link: Str) -> Address? {
  // Browsers ignore tabs and line breaks anywhere in a link.
  cleaned = link.trim().replace("\n", "").replace("\r", "").replace("\t", "")
  Address.parse(try url.resolve(@text, cleaned))
}

// Returns the host with any port, and the path, which begins with a slash.
pub fn Address.site_and_path(self) -> (Str, Str) {
  both = @text.cut('?').0.cut_text("://").1 else panic("an address has a scheme")
  path_at = both.find('/') else panic("an address has a path")
  (both[..path_at], both[path_at..])
}

// Returns the last part of the path, before any final slash.
pub fn Address.last_part(self) -> Str {
  @site_and_path().1.trim_suffix("/").cut_last('/').1 else ""
}

table default_port(scheme: Str) -> u16? {
  "http"  => 80
  "https" => 443
  else    => none
}

// Decodes the escapes that were never needed, such as %7E, and puts the rest in upper case.
fn unify_escapes(escaped: Str) -> Text {
  pieces = escaped.split('%').list()
  var text: Text = pieces[0]
  for piece in pieces[1..] {
    if piece.slice(0, 2) is some(digits) and digits.parse_digits(16) is some(code) {
      byte = u8(code)
      is_unreserved = byte.is_letter() or byte.is_digit() or byte is '-' | '.' | '_' | '~'
      text.add(if is_unreserved { "{Char(byte)}" } else { "%{digits.upper_ascii()}" })
      text.add(piece[2..])
    } else {
      text.add("%{piece}")
    }
  }

  text
}
