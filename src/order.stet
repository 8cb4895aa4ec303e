// Puts whatever has no order of its own into the canonical one.
import ./model { Packet, Property }

pub fn arrange(take packet: Packet) -> Packet {
  Packet { about: packet.about, properties: sort_properties(take packet.properties) }
}

fn sort_properties(take properties: List<Property>) -> List<Property> {
  claim is_permutation(result, old properties)

  properties.sort_by(property => property.name)
  properties
}
