// The whole job, from a sidecar's bytes to its canonical form. It uses no ports.
import ./layout
import ./model { Packet }
import ./order
import ./rdf
import ./source

// Fails with a `source.Refusal`.
pub fn normalize(sidecar: [u8]) -> Text {
  claim succeeds == (read_sidecar(sidecar) succeeds)
  claim if succeeds { read_sidecar(result) == read_sidecar(sidecar) }

  packet = read_sidecar(sidecar)
  output = layout.write(packet)

  // The result may replace the only copy, so a bug in the layout must stop the program here.
  reread = read_sidecar(output) catch _ { panic("the canonical form can't be read back") }
  if reread != packet { panic("the canonical form reads back as something else") }
  output
}

// Returns what a sidecar says, in the canonical order.
fn read_sidecar(sidecar: [u8]) -> Packet {
  text = source.decode(sidecar)
  order.arrange(rdf.parse(text) catch problem { fail problem.locate(text) })
}

pub proof fn a_second_pass_changes_nothing(sidecar: [u8]) {
  claim if normalize(sidecar) returns once { normalize(once) == once }
}
