<?xml version="1.0" encoding="UTF-8"?>
<x:xmpmeta xmlns:x="adobe:ns:meta/">
  <rdf:RDF xmlns:rdf="http://www.w3.org/1999/02/22-rdf-syntax-ns#">
    <rdf:Description rdf:about=""
        xmlns:ns1="http://darktable.sf.net"
        xmlns:darktable="http://darktable.sf.net/"
        xmlns:acdsee="http://ns.acdsee.com/iptc/1.0/"
        xmlns:crd="http://ns.adobe.com/camera-raw-defaults/1.0/"
        xmlns:MicrosoftPhoto="http://ns.microsoft.com/photo/1.0/"
        xmlns:ns2="http://ns.microsoft.com/photo/1.0//"
        xmlns:ns3="http://ns.microsoft.com/photo/1.2"
        xmlns:MP="http://ns.microsoft.com/photo/1.2/"
        xmlns:ns4="http://ns.microsoft.com/photo/1.2/t/Region"
        xmlns:MPReg="http://ns.microsoft.com/photo/1.2/t/Region#"
        xmlns:MPRI="http://ns.microsoft.com/photo/1.2/t/RegionInfo#"
        xmlns:ns5="http://www.digiKam.org/ns/1.0/"
        xmlns:digiKam="http://www.digikam.org/ns/1.0/"
        xmlns:ns6="https://darktable.sf.net/">
      <ns1:a/>
      <darktable:xmp_version/>
      <acdsee:tagged/>
      <crd:CameraProfile/>
      <MicrosoftPhoto:Rating/>
      <ns2:a/>
      <ns3:a/>
      <MP:RegionInfo/>
      <ns4:a/>
      <MPReg:PersonDisplayName/>
      <MPRI:Regions/>
      <ns5:a/>
      <digiKam:PickLabel/>
      <ns6:a/>
    </rdf:Description>
  </rdf:RDF>
</x:xmpmeta>
