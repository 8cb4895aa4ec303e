<?xml version="1.0" encoding="UTF-8"?>
<x:xmpmeta xmlns:x="adobe:ns:meta/">
  <rdf:RDF xmlns:rdf="http://www.w3.org/1999/02/22-rdf-syntax-ns#">
    <rdf:Description rdf:about=""
        xmlns:ns1="HTTP://purl.org/dc/terms/"
        xmlns:exifEX="http://cipa.jp/exif/1.0/"
        xmlns:cc="http://creativecommons.org/ns#"
        xmlns:Iptc4xmpCore="http://iptc.org/std/Iptc4xmpCore/1.0/xmlns/"
        xmlns:Iptc4xmpExt="http://iptc.org/std/Iptc4xmpExt/2008-02-29/"
        xmlns:crs="http://ns.adobe.com/camera-raw-settings/1.0/"
        xmlns:ns2="http://ns.adobe.com/exif/1.0"
        xmlns:exif="http://ns.adobe.com/exif/1.0/"
        xmlns:aux="http://ns.adobe.com/exif/1.0/aux/"
        xmlns:lr="http://ns.adobe.com/lightroom/1.0/"
        xmlns:pdf="http://ns.adobe.com/pdf/1.3/"
        xmlns:photoshop="http://ns.adobe.com/photoshop/1.0/"
        xmlns:tiff="http://ns.adobe.com/tiff/1.0/"
        xmlns:xmp="http://ns.adobe.com/xap/1.0/"
        xmlns:xmpGImg="http://ns.adobe.com/xap/1.0/g/img/"
        xmlns:xmpMM="http://ns.adobe.com/xap/1.0/mm/"
        xmlns:xmpRights="http://ns.adobe.com/xap/1.0/rights/"
        xmlns:stDim="http://ns.adobe.com/xap/1.0/sType/Dimensions#"
        xmlns:stEvt="http://ns.adobe.com/xap/1.0/sType/ResourceEvent#"
        xmlns:stRef="http://ns.adobe.com/xap/1.0/sType/ResourceRef#"
        xmlns:xmpDM="http://ns.adobe.com/xmp/1.0/DynamicMedia/"
        xmlns:xmpidq="http://ns.adobe.com/xmp/Identifier/qual/1.0/"
        xmlns:stArea="http://ns.adobe.com/xmp/sType/Area#"
        xmlns:plus="http://ns.useplus.org/ldf/xmp/1.0/"
        xmlns:dc="http://purl.org/dc/elements/1.1/"
        xmlns:dcterms="http://purl.org/dc/terms/"
        xmlns:mwg-rs="http://www.metadataworkinggroup.com/schemas/regions/"
        xmlns:ns3="https://purl.org/dc/terms/"
        xmlns:ns4="urn:10"
        xmlns:ns5="urn:9"
        xmlns:ns6="urn:A"
        xmlns:ns7="urn:a"
        xmlns:ns8="urn:a:"
        xmlns:ns9="urn:é"
        xmlns:ns10="urn:ｚ"
        xmlns:ns11="urn:📷">
      <ns1:a/>
      <x:a/>
      <exifEX:LensModel/>
      <cc:attributionName/>
      <Iptc4xmpCore:Location/>
      <Iptc4xmpExt:City/>
      <crs:Version/>
      <ns2:a/>
      <exif:FNumber/>
      <aux:Lens/>
      <lr:privateRTKInfo/>
      <pdf:Keywords/>
      <photoshop:Credit/>
      <tiff:Make/>
      <xmp:Rating/>
      <xmpGImg:width/>
      <xmpMM:DocumentID/>
      <xmpRights:Marked/>
      <stDim:unit/>
      <stEvt:action/>
      <stRef:filePath/>
      <xmpDM:pick/>
      <xmpidq:Scheme/>
      <stArea:x/>
      <plus:LicensorName/>
      <dc:format/>
      <dcterms:provenance/>
      <mwg-rs:Name/>
      <ns3:a/>
      <ns4:a/>
      <ns5:a/>
      <ns6:a/>
      <ns7:a/>
      <ns8:a/>
      <ns9:a/>
      <ns10:a/>
      <ns11:a/>
    </rdf:Description>
  </rdf:RDF>
</x:xmpmeta>
