<?xml version="1.0" encoding="UTF-8"?>
<x:xmpmeta xmlns:x="adobe:ns:meta/">
  <rdf:RDF xmlns:rdf="http://www.w3.org/1999/02/22-rdf-syntax-ns#">
    <rdf:Description rdf:about=""
        xmlns:xmp="http://ns.adobe.com/xap/1.0/"
        xmlns:dc="http://purl.org/dc/elements/1.1/"
        xmlns:ns1="https://archive.example/portraits/">
      <xmp:Rating>4</xmp:Rating>
      <dc:creator>
        <rdf:Seq>
          <rdf:li>Weiss &amp; Son</rdf:li>
          <rdf:li>A. Okafor</rdf:li>
        </rdf:Seq>
      </dc:creator>
      <dc:description>
        <rdf:Alt>
          <rdf:li xml:lang="x-default">Woman at a window</rdf:li>
          <rdf:li xml:lang="de">Frau am Fenster</rdf:li>
          <rdf:li xml:lang="fr-FR">Femme à la fenêtre</rdf:li>
        </rdf:Alt>
      </dc:description>
      <dc:subject>
        <rdf:Bag>
          <rdf:li>portrait</rdf:li>
          <rdf:li>studio</rdf:li>
        </rdf:Bag>
      </dc:subject>
      <ns1:plate rdf:parseType="Resource">
        <ns1:material>glass</ns1:material>
        <ns1:size>5x7</ns1:size>
      </ns1:plate>
      <ns1:sitter rdf:parseType="Resource">
        <rdf:value>Amélie Roux</rdf:value>
        <ns1:certainty>probable</ns1:certainty>
      </ns1:sitter>
    </rdf:Description>
  </rdf:RDF>
</x:xmpmeta>
