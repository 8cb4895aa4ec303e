// Helpers that tests share.
import ./names { rdf_namespace }

// Wraps descriptions in rdf:RDF, so that they begin at line 2, column 1.
pub fn rdf_of(descriptions: Str) -> Text {
  "<rdf:RDF xmlns:rdf='{rdf_namespace}' xmlns:e='urn:e'>\n{descriptions}</rdf:RDF>"
}

// Wraps property elements in a sidecar, so that they begin at line 3, column 1.
pub fn sidecar_of(properties: Str) -> Text {
  rdf_of("<rdf:Description>\n{properties}</rdf:Description>")
}
