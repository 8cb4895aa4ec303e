// Helpers that tests share.
import ./names { rdf_namespace }

// Wraps descriptions in rdf:RDF, so that they begin at line 2, column 1.
pub fn rdf_of(descriptions: Str) -> Text {
  "<rdf:RDF xmlns:rdf='{rdf_namespace}' xmlns:e='urn:e'>\n{descriptions}</rdf:RDF>"
}

// Wraps property elements in a sidecar, so that they begin at line 3, column 1.
pub fn sidecar_of(properties: Str) -> Text {
  rdf_of("<rdf:Description>\n{properties}</rdf:Description>")
}

// Declares the namespaces of a portrait archive, and puts the properties at line 3, column 1.
pub fn portrait_of(properties: Str, attributes: Str = "") -> Text {
  "<rdf:RDF xmlns:rdf='{rdf_namespace}' xmlns:arc='http://archive.example/ns/'"
    + " xmlns:dc='http://purl.org/dc/elements/1.1/' xmlns:xmp='http://ns.adobe.com/xap/1.0/'"
    + " xmlns:xmpMM='http://ns.adobe.com/xap/1.0/mm/'"
    + " xmlns:mwg-rs='http://www.metadataworkinggroup.com/schemas/regions/'>\n"
    + "<rdf:Description {attributes}>\n{properties}</rdf:Description></rdf:RDF>"
}

// Returns the property in which Windows names the person in a photograph.
pub fn windows_face_of(sitter: Str) -> Text {
  """
    <a:RegionInfo rdf:parseType="Resource" xmlns:a="http://ns.microsoft.com/photo/1.2/"
        xmlns:b="http://ns.microsoft.com/photo/1.2/t/RegionInfo#"
        xmlns:c="http://ns.microsoft.com/photo/1.2/t/Region#">
      <b:Regions><rdf:Bag><rdf:li c:PersonDisplayName="{sitter}"/></rdf:Bag></b:Regions>
    </a:RegionInfo>
    """
}

// Takes the lines from the first namespace declaration to the last property.
pub fn canonical_form_of(body: Str, about: Str = "") -> Text {
  """
    <?xml version="1.0" encoding="UTF-8"?>
    <x:xmpmeta xmlns:x="adobe:ns:meta/">
      <rdf:RDF xmlns:rdf="http://www.w3.org/1999/02/22-rdf-syntax-ns#">
        <rdf:Description rdf:about="{about}"
          {body.replace("\n", "\n      ")}
        </rdf:Description>
      </rdf:RDF>
    </x:xmpmeta>

    """
}
