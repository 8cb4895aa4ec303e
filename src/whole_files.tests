// Whole sidecars go through the real main, and each result is written out in full.
import server/scenarios { CommandResult, read_file, run_command }
import ./main { with_files }
import ./samples { canonical_form_of, portrait_of }

test "an early editor's file loses its wrapping, and its descriptions are merged" with scenarios {
  padding = "   "
  early = """
    \u{FEFF}<?xpacket begin="\u{FEFF}" id="W5M0MpCehiHzreSzNTczkc9d"?>
    <x:xapmeta xmlns:x="adobe:ns:meta/" x:xaptk="2.8">
    <rdf:RDF xmlns:rdf="http://www.w3.org/1999/02/22-rdf-syntax-ns#">
    <rdf:Description about="uuid:7" xmlns:xap="http://ns.adobe.com/xap/1.0/" xap:Rating="4"/>
    <!-- from the card index -->
    <rdf:Description rdf:about="" xmlns:d="http://purl.org/dc/elements/1.1/">
    <d:source><![CDATA[Album <3> & 4]]></d:source>
    <d:creator><rdf:Seq><rdf:li>Studio B</rdf:li><rdf:li>Studio A</rdf:li></rdf:Seq></d:creator>
    </rdf:Description>
    </rdf:RDF>
    </x:xapmeta>
    {padding}
    <?xpacket end="w"?>
    """
  body = """
      xmlns:xmp="http://ns.adobe.com/xap/1.0/"
      xmlns:dc="http://purl.org/dc/elements/1.1/">
    <xmp:Rating>4</xmp:Rating>
    <dc:creator>
      <rdf:Seq>
        <rdf:li>Studio B</rdf:li>
        <rdf:li>Studio A</rdf:li>
      </rdf:Seq>
    </dc:creator>
    <dc:source>Album &lt;3&gt; &amp; 4</dc:source>
    """
  expected = canonical_form_of(body, about: "uuid:7")
  with_files([("early.xmp", early.replace("\n", "\r\n"))], () => {
    expect run_command("early.xmp") == CommandResult { stdout: expected }
  })
}

test "short spellings are saved in full, and a second pass changes nothing" with scenarios {
  short = portrait_of("""
    <dc:relation rdf:resource="urn:album:3" arc:page="7"/>
    <arc:sitter><arc:Person arc:name="Sitter A"/></arc:sitter>
    <arc:plate xml:lang="DE" arc:material="Glas"/>
    <arc:mount rdf:parseType="Resource"/>
    <arc:note/>
    """)
  expected = canonical_form_of("""
      xmlns:ns1="http://archive.example/ns/"
      xmlns:dc="http://purl.org/dc/elements/1.1/">
    <ns1:mount rdf:parseType="Resource"/>
    <ns1:note/>
    <ns1:plate xml:lang="de" rdf:parseType="Resource">
      <ns1:material>Glas</ns1:material>
    </ns1:plate>
    <ns1:sitter rdf:parseType="Resource">
      <ns1:name>Sitter A</ns1:name>
      <rdf:type rdf:resource="http://archive.example/ns/Person"/>
    </ns1:sitter>
    <dc:relation rdf:parseType="Resource">
      <rdf:value rdf:resource="urn:album:3"/>
      <ns1:page>7</ns1:page>
    </dc:relation>
    """)
  with_files([("a.xmp", short)], () => {
    expect run_command("a.xmp -o b.xmp") == CommandResult {}
    expect read_file("b.xmp") == expected
    expect run_command("b.xmp") == CommandResult { stdout: expected }
  })
}

test "translations are sorted after the default, unless one of them has no tag" with scenarios {
  captions = portrait_of("""
    <dc:title><rdf:Alt><rdf:li xml:lang="nl">Vrouw</rdf:li><rdf:li xml:lang="fr">Femme</rdf:li>
      <rdf:li xml:lang="de">Frau</rdf:li><rdf:li xml:lang="FR">Dame</rdf:li></rdf:Alt></dc:title>
    <dc:description><rdf:Alt><rdf:li xml:lang="fr">Assise</rdf:li><rdf:li>Seated</rdf:li>
      <rdf:li xml:lang="x-default">Sitting</rdf:li><rdf:li xml:lang="de">Sitzend</rdf:li></rdf:Alt>
      </dc:description>
    """)
  expected = canonical_form_of("""
      xmlns:dc="http://purl.org/dc/elements/1.1/">
    <dc:description>
      <rdf:Alt>
        <rdf:li xml:lang="x-default">Sitting</rdf:li>
        <rdf:li xml:lang="fr">Assise</rdf:li>
        <rdf:li>Seated</rdf:li>
        <rdf:li xml:lang="de">Sitzend</rdf:li>
      </rdf:Alt>
    </dc:description>
    <dc:title>
      <rdf:Alt>
        <rdf:li xml:lang="nl">Vrouw</rdf:li>
        <rdf:li xml:lang="de">Frau</rdf:li>
        <rdf:li xml:lang="fr">Femme</rdf:li>
        <rdf:li xml:lang="fr">Dame</rdf:li>
      </rdf:Alt>
    </dc:title>
    """)
  with_files([], () => {
    expect run_command("-", input: captions) == CommandResult { stdout: expected }
  })
}

test "an element that repeats an attribute is refused, even with the same value" with scenarios {
  twice = portrait_of("  <dc:source>Album 3</dc:source>", `dc:source="Album 3"`)
  with_files([("twice.xmp", twice)], () => {
    expect run_command("twice.xmp") == CommandResult {
      exit_code: 1,
      stderr: "xmpnorm: twice.xmp:3:3: dc:source is given twice\n",
    }
  })
}
