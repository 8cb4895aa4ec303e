// Chooses each namespace's prefix from its URI, so that the input's prefixes leave no trace.
import ./names { Name }

// These are declared by the wrapper elements, or by XML itself.
const built_in: Map<Text, Text> = Map.of_pairs([
  (names.rdf_namespace, "rdf"),
  (names.xml_namespace, "xml"),
  (names.meta_namespace, "x"),
])

// Editors write this URI in two ways. They share a prefix, but are still different namespaces.
const microsoft_photo = "http://ns.microsoft.com/photo/1.0/"
const microsoft_photo_no_slash = "http://ns.microsoft.com/photo/1.0"

// Careful: a change here changes the canonical form of files that use the namespace.
const customary: Map<Text, Text> = Map.of_pairs([
  ("http://cipa.jp/exif/1.0/", "exifEX"),
  ("http://creativecommons.org/ns#", "cc"),
  ("http://darktable.sf.net/", "darktable"),
  ("http://iptc.org/std/Iptc4xmpCore/1.0/xmlns/", "Iptc4xmpCore"),
  ("http://iptc.org/std/Iptc4xmpExt/2008-02-29/", "Iptc4xmpExt"),
  ("http://ns.acdsee.com/iptc/1.0/", "acdsee"),
  ("http://ns.adobe.com/camera-raw-defaults/1.0/", "crd"),
  ("http://ns.adobe.com/camera-raw-settings/1.0/", "crs"),
  ("http://ns.adobe.com/exif/1.0/", "exif"),
  ("http://ns.adobe.com/exif/1.0/aux/", "aux"),
  ("http://ns.adobe.com/lightroom/1.0/", "lr"),
  ("http://ns.adobe.com/pdf/1.3/", "pdf"),
  ("http://ns.adobe.com/photoshop/1.0/", "photoshop"),
  ("http://ns.adobe.com/tiff/1.0/", "tiff"),
  ("http://ns.adobe.com/xap/1.0/", "xmp"),
  ("http://ns.adobe.com/xap/1.0/g/img/", "xmpGImg"),
  ("http://ns.adobe.com/xap/1.0/mm/", "xmpMM"),
  ("http://ns.adobe.com/xap/1.0/rights/", "xmpRights"),
  ("http://ns.adobe.com/xap/1.0/sType/Dimensions#", "stDim"),
  ("http://ns.adobe.com/xap/1.0/sType/ResourceEvent#", "stEvt"),
  ("http://ns.adobe.com/xap/1.0/sType/ResourceRef#", "stRef"),
  ("http://ns.adobe.com/xmp/1.0/DynamicMedia/", "xmpDM"),
  ("http://ns.adobe.com/xmp/Identifier/qual/1.0/", "xmpidq"),
  ("http://ns.adobe.com/xmp/sType/Area#", "stArea"),
  (microsoft_photo_no_slash, "MicrosoftPhoto"),
  (microsoft_photo, "MicrosoftPhoto"),
  ("http://ns.microsoft.com/photo/1.2/", "MP"),
  ("http://ns.microsoft.com/photo/1.2/t/Region#", "MPReg"),
  ("http://ns.microsoft.com/photo/1.2/t/RegionInfo#", "MPRI"),
  ("http://ns.useplus.org/ldf/xmp/1.0/", "plus"),
  ("http://purl.org/dc/elements/1.1/", "dc"),
  ("http://purl.org/dc/terms/", "dcterms"),
  ("http://www.digikam.org/ns/1.0/", "digiKam"),
  ("http://www.metadataworkinggroup.com/schemas/regions/", "mwg-rs"),
])

// No property is in XML's own namespace, so `xml` doesn't count.
fn customary_for(namespace: Str) -> Text? {
  if namespace == names.xml_namespace { return none }
  customary.get(namespace) else built_in.get(namespace)
}

// A prefix can only stand for one of the URIs that are used together, so the other goes without.
pub fn customary_among(used: Set<Text>, namespace: Str) -> Text? {
  if namespace == microsoft_photo_no_slash and used.has(microsoft_photo) { return none }
  customary_for(namespace)
}

pub proof fn no_two_namespaces_share_a_prefix_in_a_report(used: Set<Text>, a: Text, b: Text) {
  require used.has(a), used.has(b), a != b
  claim customary_among(used, a) is none or customary_among(used, a) != customary_among(used, b)
}

pub fn namespaces_for(prefix: Str) -> List<Text> {
  known = built_in.keys() + customary.keys()
  known.filter(namespace => customary_for(namespace) == prefix)
}

// `declared` maps each namespace that needs a declaration to its prefix, in the order of the URIs.
pub type Prefixes { pub readonly declared: Map<Text, Text> }

// A namespace with no customary prefix gets the next of ns1, ns2 and so on.
pub fn Prefixes.new(namespaces: Set<Text>) -> Prefixes {
  var declared = Map<Text, Text>(), unfamiliar = 0
  for namespace in namespaces.keys().sorted() {
    if built_in.has(namespace) { continue }
    if customary_among(namespaces, namespace) is some(prefix) {
      declared[namespace] = prefix
    } else {
      unfamiliar += 1
      declared[namespace] = "ns{unfamiliar}"
    }
  }

  Prefixes { declared }
}

pub fn Prefixes.spell(self, name: Name) -> Text {
  prefix = @declared.get(name.namespace) else built_in.get(name.namespace)
  "{prefix else panic("every namespace in the packet has a prefix")}:{name.local}"
}

test "no two namespaces share a prefix, apart from MicrosoftPhoto's" {
  all = built_in.values() + customary.values()
  expect namespaces_for("MicrosoftPhoto").size == 2
  expect Set.of(all).size == all.size - 1 and not all.any(prefix => prefix.starts_with("ns"))
}

test "no prefix is declared twice, even if a sidecar uses every customary namespace" {
  all = built_in.values() + Prefixes.new(Set.of(customary.keys())).declared.values()
  expect Set.of(all).size == built_in.size + customary.size
}

test "unfamiliar namespaces are numbered in the order of their URIs" {
  used: List<Text> = ["urn:b", names.rdf_namespace, "http://purl.org/dc/terms/", "a:"]
  expect Prefixes.new(Set.of(used)).declared.values() == ["ns1", "dcterms", "ns2"]
}
