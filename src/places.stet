// The parts of a site that a ruling can name: a host's pages at or below a path.
import ./address { Address }

// `site` is a host, with its port if one was given. `path` has no final slash.
pub data Place { site: Text, path: Text }

// Returns none unless `written` is a whole http or https address with no query.
pub fn Place.parse(written: Str) -> Place? {
  address = try Address.parse(written)
  if address.text.has('?') { return none }
  (site, path) = address.site_and_path()
  Place { site, path: path.trim_suffix("/") }
}

pub fn Place.text(self) -> Text { @site + @path }

// Returns the places that cover an address, with the longest first. Leaving out paths of over
// `max_path_size` bytes keeps a very deep address from taking time by the square of its size.
pub fn covering(address: Address, max_path_size: Size) -> List<Place> {
  (site, path) = address.site_and_path()
  var found = List<Place>()
  for end in reverse 0..=min(path.size, max_path_size) {
    if end < path.size and path[end] != '/' { continue }
    found.push(Place { site, path: path[..end] })
    if site != address.host { found.push(Place { site: address.host, path: path[..end] }) }
  }

  found
}
