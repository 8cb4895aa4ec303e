<?xml version="1.0" encoding="utf-8"?>
<RDF xmlns="http://www.w3.org/1999/02/22-rdf-syntax-ns#"
     xmlns:r="http://www.w3.org/1999/02/22-rdf-syntax-ns#">
  <!-- The same facts as studio.xmp, as another editor writes them. -->
  <Description xmlns:core="http://purl.org/dc/elements/1.1/">
    <core:creator>
      <Seq><li><![CDATA[Weiss & Son]]></li><li>A. Okafor</li></Seq>
    </core:creator>
    <core:description>
      <Alt>
        <li xml:lang='x-default'>Woman at a window</li>
        <li xml:lang='de'>Frau am Fenster</li>
        <li xml:lang='fr-FR'>Femme &#224; la fen&#xEA;tre</li>
      </Alt>
    </core:description>
    <core:subject><Bag><li>portrait</li><li>studio</li></Bag></core:subject>
  </Description>
  <Description xmlns:p="https://archive.example/portraits/">
    <p:sitter r:parseType="Resource">
      <p:certainty>probable</p:certainty>
      <value>Amélie Roux</value>
    </p:sitter>
    <p:plate><Description p:size="5x7"><p:material>glass</p:material></Description></p:plate>
    <Rating xmlns="http://ns.adobe.com/xap/1.0/">4</Rating>
  </Description>
</RDF>
