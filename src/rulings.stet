// Reads the file in which a user overrules the program.
import ./address { Address }
import ./complaints { Complaint }
import ./places { Place }

// The best comes first.
pub type Standing = original | unruled | mirror

pub type Ruling =
  | standing(Place, Standing)
  | copy_of(Address, target: Address)
  | apart(List<Address>)

pub data Line { number: Int, ruling: Ruling }

pub spec fn Line.keeps_apart(self, a: Address, b: Address) -> Bool {
  @ruling is :apart(addresses) and addresses.has(a) and addresses.has(b)
}

// Fails with a Complaint about the first line that's wrong.
pub fn parse(text: Str) -> List<Line> {
  var lines = List<Line>(), earlier = Earlier {}
  for index, line in text.lines() {
    words = line.words().list()
    if words.is_empty() or words[0].starts_with("#") { continue }
    ruling = parse_ruling(words[0], words[1..]) catch e {
      fail Complaint { line_number: index + 1, problem: e.problem }
    }

    if earlier.contradiction(ruling) is some(problem) {
      fail Complaint { line_number: index + 1, problem }
    }

    earlier.add(ruling)
    lines.push(Line { number: index + 1, ruling })
  }

  lines
}

data Mistake { problem: Text }

fn parse_ruling(kind: Str, operands: [Str]) -> Ruling {
  match kind {
    "original" => :standing(parse_place(operands), :original)
    "mirror" => :standing(parse_place(operands), :mirror)
    "copy" => {
      [page, target] = parse_addresses(operands)
        else fail Mistake { problem: "expected a page and its target" }
      :copy_of(page, target)
    }
    "apart" => {
      if operands.size < 2 { fail Mistake { problem: "expected two or more pages" } }
      :apart(parse_addresses(operands))
    }
    else => fail Mistake { problem: "expected original, mirror, copy or apart, and not {kind}" }
  }
}

fn parse_place(operands: [Str]) -> Place {
  [written] = operands else fail Mistake { problem: "expected one place" }
  Place.parse(written)
    else fail Mistake { problem: "{written} isn't a whole http or https address with no query" }
}

fn parse_addresses(operands: [Str]) -> List<Address> {
  var addresses = Set<Address>()
  for written in operands {
    address = Address.parse(written)
      else fail Mistake { problem: "{written} isn't a whole http or https address" }
    if addresses.has(address) {
      fail Mistake { problem: "{address.text} is in the line twice" }
    }

    addresses.add(address)
  }

  addresses.keys()
}

// What the lines so far have ruled.
data Earlier { standings: Map<Place, Standing> = Map(), targets: Map<Address, Address> = Map() }

fn Earlier.add(edit self, ruling: Ruling) {
  match ruling {
    :standing(place, standing) => @standings[place] = standing
    :copy_of(page, target) => @targets[page] = target
    :apart(_) => {}
  }
}

fn Earlier.contradiction(self, ruling: Ruling) -> Text? {
  match ruling {
    :standing(place, standing) => if try @standings.get(place) != standing {
      return "an earlier line rules {place.text()} the other way"
    }
    :copy_of(page, target) => if try @targets.get(page) != target {
      return "an earlier line gives {page.text} another target"
    }
    :apart(_) => {}
  }

  none
}
