<?xml version="1.0" encoding="UTF-8"?>
<x:xmpmeta xmlns:x="adobe:ns:meta/">
  <rdf:RDF xmlns:rdf="http://www.w3.org/1999/02/22-rdf-syntax-ns#">
    <rdf:Description rdf:about="uuid:&lt;1&gt;"
        xmlns:ns1="urn:e"
        xmlns:ns2="urn:f">
      <ns1:Z/>
      <ns1:_/>
      <ns1:a-b/>
      <ns1:a.b/>
      <ns1:a10/>
      <ns1:a9/>
      <ns1:alt>
        <rdf:Alt>
          <rdf:li xml:lang="x-default">x-default</rdf:li>
          <rdf:li xml:lang="en">en</rdf:li>
          <rdf:li xml:lang="en-GB">en-GB</rdf:li>
          <rdf:li xml:lang="es-419">es-419</rdf:li>
          <rdf:li xml:lang="x-other">x-other</rdf:li>
          <rdf:li xml:lang="zh">zh</rdf:li>
          <rdf:li xml:lang="zh-CN">zh-CN</rdf:li>
          <rdf:li xml:lang="zh-HK">zh-HK</rdf:li>
          <rdf:li xml:lang="zh-Hant">zh-Hant</rdf:li>
        </rdf:Alt>
      </ns1:alt>
      <ns1:bag>
        <rdf:Bag>
          <rdf:li>
            <rdf:Alt/>
          </rdf:li>
          <rdf:li>
            <rdf:Bag/>
          </rdf:li>
          <rdf:li>
            <rdf:Bag>
              <rdf:li>a</rdf:li>
              <rdf:li>b</rdf:li>
            </rdf:Bag>
          </rdf:li>
          <rdf:li>
            <rdf:Bag>
              <rdf:li>a</rdf:li>
              <rdf:li>c</rdf:li>
            </rdf:Bag>
          </rdf:li>
          <rdf:li>
            <rdf:Seq/>
          </rdf:li>
          <rdf:li>
            <rdf:Seq>
              <rdf:li>b</rdf:li>
            </rdf:Seq>
          </rdf:li>
          <rdf:li>
            <rdf:Seq>
              <rdf:li>b</rdf:li>
              <rdf:li>a</rdf:li>
            </rdf:Seq>
          </rdf:li>
          <rdf:li rdf:parseType="Resource"/>
          <rdf:li rdf:parseType="Resource">
            <rdf:type rdf:resource="urn:T"/>
          </rdf:li>
          <rdf:li rdf:parseType="Resource">
            <ns1:A>1</ns1:A>
          </rdf:li>
          <rdf:li rdf:parseType="Resource">
            <ns1:a>1</ns1:a>
          </rdf:li>
          <rdf:li rdf:parseType="Resource">
            <ns1:a>1</ns1:a>
            <ns1:b>1</ns1:b>
          </rdf:li>
          <rdf:li rdf:parseType="Resource">
            <ns1:a>2</ns1:a>
          </rdf:li>
          <rdf:li rdf:parseType="Resource">
            <ns1:b>0</ns1:b>
          </rdf:li>
          <rdf:li rdf:parseType="Resource">
            <ns2:A>1</ns2:A>
          </rdf:li>
          <rdf:li/>
          <rdf:li>	</rdf:li>
          <rdf:li>&#xD;</rdf:li>
          <rdf:li> </rdf:li>
          <rdf:li>10</rdf:li>
          <rdf:li>9</rdf:li>
          <rdf:li>&lt;&amp;&gt;</rdf:li>
          <rdf:li>Rose</rdf:li>
          <rdf:li>é</rdf:li>
          <rdf:li>rose</rdf:li>
          <rdf:li>rose</rdf:li>
          <rdf:li rdf:parseType="Resource">
            <rdf:value>rose</rdf:value>
            <ns1:q>1</ns1:q>
          </rdf:li>
          <rdf:li rdf:parseType="Resource">
            <rdf:value>rose</rdf:value>
            <ns1:q>2</ns1:q>
          </rdf:li>
          <rdf:li xml:lang="en">rose</rdf:li>
          <rdf:li xml:lang="en" rdf:parseType="Resource">
            <rdf:value>rose</rdf:value>
            <ns1:q>0</ns1:q>
          </rdf:li>
          <rdf:li xml:lang="en-GB">rose</rdf:li>
          <rdf:li xml:lang="en_GB">rose</rdf:li>
          <rdf:li xml:lang="x-default">rose</rdf:li>
          <rdf:li>rose </rdf:li>
          <rdf:li>roses</rdf:li>
          <rdf:li>é</rdf:li>
          <rdf:li>ｚ</rdf:li>
          <rdf:li>📷</rdf:li>
          <rdf:li rdf:resource="&quot;&#x9;&#xA;"/>
          <rdf:li rdf:resource="Rose"/>
          <rdf:li rdf:resource="rose"/>
        </rdf:Bag>
      </ns1:bag>
      <ns1:é/>
    </rdf:Description>
  </rdf:RDF>
</x:xmpmeta>
