<?xpacket begin="" id="W5M0MpCehiHzreSzNTczkc9d"?>
<x:xmpmeta xmlns:x="adobe:ns:meta/" x:xmptk="Studio Editor 4.2">
 <rdf:RDF xmlns:rdf="http://www.w3.org/1999/02/22-rdf-syntax-ns#">
  <rdf:Description rdf:about=""
    xmlns:xap="http://ns.adobe.com/xap/1.0/"
    xmlns:dc="http://purl.org/dc/elements/1.1/"
    xmlns:arc="https://archive.example/portraits/"
    xap:Rating="4">
   <arc:plate arc:size="5x7" arc:material="glass"/>
   <arc:sitter rdf:value="Amélie Roux" arc:certainty="probable"/>
   <dc:subject><rdf:Bag><rdf:li>studio</rdf:li><rdf:li>portrait</rdf:li></rdf:Bag></dc:subject>
   <dc:description>
    <rdf:Alt>
     <rdf:li xml:lang="fr-fr">Femme à la fenêtre</rdf:li>
     <rdf:li xml:lang="x-default">Woman at a window</rdf:li>
     <rdf:li xml:lang="de">Frau am Fenster</rdf:li>
    </rdf:Alt>
   </dc:description>
   <dc:creator><rdf:Seq><rdf:li>Weiss &amp; Son</rdf:li><rdf:li>A. Okafor</rdf:li></rdf:Seq></dc:creator>
  </rdf:Description>
 </rdf:RDF>
</x:xmpmeta>
<?xpacket end="w"?>
