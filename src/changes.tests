import random
import ./spellings { any_packet }

const name: Name = Name { namespace: "urn:e", local: "a" }

fn text_node(text: Str) -> Node { Node { value: :text(text) } }

fn packet_with(kind: ArrayKind, items: [Node]) -> Packet {
  Packet { about: "", properties: [Property { name, node: Node { value: :array(kind, items) } }] }
}

test "a Bag's one leftover on each side keeps its own place" {
  older = packet_with(:unordered, [text_node("a"), text_node("b")])
  newer = packet_with(:unordered, [text_node("b"), text_node("c")])
  items: List<Change> = [:removed(:item(1), text_node("a")), :added(:item(2), text_node("c"))]
  expect between(older, newer) == [:inside(:field(name), :field(name), items)]
}

test "an empty array of any kind pairs with nothing" {
  kind = each(ArrayKind.all)
  (empty, full) = (packet_with(kind, []), packet_with(kind, [text_node("a")]))
  expect between(empty, full) is [:inside(_, _, [:added(:item(1), _)])]
  expect between(full, empty) is [:inside(_, _, [:removed(:item(1), _)])]
}

test "two packets have changes exactly when they differ" (seed: u64) {
  var rng = random.new(seed)
  older = order.arrange(any_packet(edit rng))
  newer = order.arrange(Packet { ..any_packet(edit rng), about: older.about })
  expect between(older, older).is_empty()
  expect between(older, newer).is_empty() == (older == newer)
}
