// A town that one player sends to another, as the query of a link.
import ./builder { Address, TownNumber }
import ./round { Pace }
import ./town { Depth }

pub data Invitation { address: Address, pace: Pace }

pub fn Invitation.query(self) -> Text {
  "?town={@address.number}&floors={@address.depth}&pace={@pace.name}"
}

// This is none if any part is missing or makes no sense.
pub fn Invitation.parse(number: Str?, floors: Str?, pace: Str?) -> Invitation? {
  address = Address {
    number: try TownNumber.of(try (try number).to_int()),
    depth: try Depth.of(try (try floors).to_int()),
  }

  Invitation { address, pace: try Pace.from_name(try pace) }
}

// A link's three parts are read back as the town and the pace that they were written from.
pub proof fn parts_read_back(sent: Invitation) {
  claim Invitation.parse("{sent.address.number}", "{sent.address.depth}", sent.pace.name) == sent
}
