// A town that one player sends to another, as the query of a link.
import ./builder { Address, TownNumber }
import ./round { Pace }
import ./town { Depth }

pub data Invitation { address: Address, pace: Pace }

pub fn Invitation.query(self) -> Text {
  "?town={@address.number}&floors={@address.depth}&pace={@pace.name}"
}

// What the page's address has of a link.
pub type Link = absent | damaged | good(Invitation)

pub fn Link.read(number: Str?, floors: Str?, pace: Str?) -> Link {
  // No part of a link is passed over in silence.
  claim (result == :absent) == (number is none and floors is none and pace is none)

  if Invitation.parse(number, floors, pace) is some(sent) { return :good(sent) }
  if number is none and floors is none and pace is none { :absent } else { :damaged }
}

// This is none if any part is missing or makes no sense.
fn Invitation.parse(number: Str?, floors: Str?, pace: Str?) -> Invitation? {
  address = Address {
    number: try TownNumber.of(try (try number).to_int()),
    depth: try Depth.of(try (try floors).to_int()),
  }

  Invitation { address, pace: try Pace.from_name(try pace) }
}

// A link's three parts are read back as the town and the pace that they were written from.
pub proof fn parts_read_back(sent: Invitation) {
  claim Link.read("{sent.address.number}", "{sent.address.depth}", sent.pace.name) == :good(sent)
}
