import ./normalize { normalize }
import ./samples { canonical_form_of, portrait_of, windows_face_of }

const stored_files = embed "../golden/"

// golden.tests notices an entry that's changed or removed, and this notices one that's added.
test "each customary prefix is in a stored file" {
  for namespace, prefix in customary {
    expect stored_files.any(((_, stored)) => stored.contains(" xmlns:{prefix}=\"{namespace}\""))
  }
}

test "a file that was normalized earlier gets the new prefixes, and its numbers close up" {
  earlier = canonical_form_of("""
      xmlns:ns1="http://archive.example/ns/"
      xmlns:ns2="http://darktable.sf.net/"
      xmlns:ns3="http://studio.example/ns/"
      xmlns:ns4="http://www.digikam.org/ns/1.0/">
    <ns1:plate>12</ns1:plate>
    <ns2:xmp_version>5</ns2:xmp_version>
    <ns3:room>north</ns3:room>
    <ns4:PickLabel>3</ns4:PickLabel>
    """)
  expect normalize(earlier) == canonical_form_of("""
      xmlns:ns1="http://archive.example/ns/"
      xmlns:darktable="http://darktable.sf.net/"
      xmlns:ns2="http://studio.example/ns/"
      xmlns:digiKam="http://www.digikam.org/ns/1.0/">
    <ns1:plate>12</ns1:plate>
    <darktable:xmp_version>5</darktable:xmp_version>
    <ns2:room>north</ns2:room>
    <digiKam:PickLabel>3</digiKam:PickLabel>
    """)
}

test "a face that Windows tagged has customary prefixes at every depth" {
  rating = `xmlns:m="http://ns.microsoft.com/photo/1.0/" m:Rating="75"`
  expect normalize(portrait_of(windows_face_of("Sitter A"), rating)) == canonical_form_of("""
      xmlns:MicrosoftPhoto="http://ns.microsoft.com/photo/1.0/"
      xmlns:MP="http://ns.microsoft.com/photo/1.2/"
      xmlns:MPReg="http://ns.microsoft.com/photo/1.2/t/Region#"
      xmlns:MPRI="http://ns.microsoft.com/photo/1.2/t/RegionInfo#">
    <MicrosoftPhoto:Rating>75</MicrosoftPhoto:Rating>
    <MP:RegionInfo rdf:parseType="Resource">
      <MPRI:Regions>
        <rdf:Bag>
          <rdf:li rdf:parseType="Resource">
            <MPReg:PersonDisplayName>Sitter A</MPReg:PersonDisplayName>
          </rdf:li>
        </rdf:Bag>
      </MPRI:Regions>
    </MP:RegionInfo>
    """)
}

test "only MicrosoftPhoto's URI may lack its last slash, and it's kept as it was" {
  attributes = `xmlns:prefix0="http://ns.microsoft.com/photo/1.0" prefix0:Rating="50"`
    + ` xmlns:digiKam="http://www.digikam.org/ns/1.0" digiKam:PickLabel="1"`
    + ` xmlns:c="http://ns.adobe.com/camera-raw-defaults/1.0/" c:CameraProfile="Camera Portrait"`
    + ` xmlns:a="http://ns.acdsee.com/iptc/1.0/" a:tagged="False"`
  unused = each("", ` xmlns:MicrosoftPhoto="http://ns.microsoft.com/photo/1.0/"`)
  expect normalize(portrait_of("", attributes + unused)) == canonical_form_of("""
      xmlns:acdsee="http://ns.acdsee.com/iptc/1.0/"
      xmlns:crd="http://ns.adobe.com/camera-raw-defaults/1.0/"
      xmlns:MicrosoftPhoto="http://ns.microsoft.com/photo/1.0"
      xmlns:ns1="http://www.digikam.org/ns/1.0">
    <acdsee:tagged>False</acdsee:tagged>
    <crd:CameraProfile>Camera Portrait</crd:CameraProfile>
    <MicrosoftPhoto:Rating>50</MicrosoftPhoto:Rating>
    <ns1:PickLabel>1</ns1:PickLabel>
    """)
}

test "a sidecar with both of MicrosoftPhoto's URIs keeps them apart" {
  attributes = `xmlns:a="http://ns.microsoft.com/photo/1.0/" a:Rating="75" arc:plate="12"`
    + ` xmlns:b="http://ns.microsoft.com/photo/1.0" b:Rating="50" xmlns:e="urn:e" e:room="north"`
  expected = canonical_form_of("""
      xmlns:ns1="http://archive.example/ns/"
      xmlns:ns2="http://ns.microsoft.com/photo/1.0"
      xmlns:MicrosoftPhoto="http://ns.microsoft.com/photo/1.0/"
      xmlns:ns3="urn:e">
    <ns1:plate>12</ns1:plate>
    <ns2:Rating>50</ns2:Rating>
    <MicrosoftPhoto:Rating>75</MicrosoftPhoto:Rating>
    <ns3:room>north</ns3:room>
    """)
  expect normalize(portrait_of("", attributes)) == expected
  expect normalize(expected) == expected
}
