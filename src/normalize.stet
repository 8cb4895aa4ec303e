// The whole job, from a sidecar's bytes to its canonical form. It uses no ports.
import ./layout
import ./order
import ./rdf
import ./source

// Fails with a `source.Refusal`.
pub fn normalize(sidecar: [u8]) -> Text {
  text = source.decode(sidecar)
  packet = rdf.parse(text) catch problem { fail problem.locate(text) }
  layout.write(order.arrange(packet))
}
