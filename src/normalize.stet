// The whole job, from a sidecar's bytes to its canonical form. It uses no ports.
import ./layout
import ./meaning { defaults_are_first, say_the_same }
import ./model { Packet }
import ./order
import ./rdf
import ./source

// Fails with a `source.Refusal`.
pub fn normalize(sidecar: [u8]) -> Text {
  claim succeeds == (read_sidecar(sidecar) succeeds)
  claim if succeeds {
    read_sidecar(result) == order.canonical(read_sidecar(sidecar))
  }

  claim if succeeds { say_the_same(read_sidecar(sidecar), read_sidecar(result)) }
  claim if succeeds { defaults_are_first(read_sidecar(result).properties) }

  packet = order.arrange(read_sidecar(sidecar))
  output = layout.write(packet)

  // The result may replace the only copy, so a bug in the layout must stop the program here.
  // Careful: to arrange what's read back would hide a layout that writes things out of order.
  reread = read_sidecar(output) catch _ { panic("the canonical form can't be read back") }
  if reread != packet { panic("the canonical form reads back as something else") }

  // A second pass would sort what was read back, so a sort that fails on it must fail here first.
  if order.arrange(reread) != packet { panic("a second pass would change the canonical form") }
  output
}

// Returns what the canonical form says, without laying it out. It refuses what `normalize` does.
pub fn read_arranged(sidecar: [u8]) -> Packet { order.arrange(read_sidecar(sidecar)) }

// Returns what a sidecar says, in the order that it was written.
fn read_sidecar(sidecar: [u8]) -> Packet {
  text = source.decode(sidecar)
  rdf.parse(text) catch problem { fail problem.locate(text) }
}

pub proof fn a_second_pass_changes_nothing(sidecar: [u8]) {
  claim if normalize(sidecar) returns once { normalize(once) returns twice and twice == once }
}

pub proof fn results_match_if_and_only_if_sidecars_say_the_same(a: [u8], b: [u8]) {
  claim if normalize(a) returns from_a and normalize(b) returns from_b {
    (from_a == from_b) == say_the_same(read_sidecar(a), read_sidecar(b))
  }

  if read_sidecar(a) returns packet_a and read_sidecar(b) returns packet_b {
    order.one_form_for_each_meaning(packet_a, packet_b)
  }
}
