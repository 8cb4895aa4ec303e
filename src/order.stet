// Puts whatever has no order of its own into the canonical one.
import ./model { Node, Packet, Property, Value }

pub fn arrange(packet: Packet) -> Packet {
  Packet { about: packet.about, properties: arrange_properties(packet.properties) }
}

fn arrange_properties(properties: [Property]) -> List<Property> {
  sort_properties(properties.map(each => Property {
    name: each.name,
    node: arrange_node(each.node),
  }))
}

fn arrange_node(node: Node) -> Node {
  value: Value = match node.value {
    :text(_) | :uri(_) => node.value
    :structure(fields) => :structure(arrange_properties(fields))
  }

  Node { value }
}

fn sort_properties(take properties: List<Property>) -> List<Property> {
  claim is_permutation(result, old properties)

  properties.sort_by(property => property.name)
  properties
}
