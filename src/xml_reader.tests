// Writes the events out again in a short form, as in "(a x=1 'text' )".
fn outline(xml: Str) -> Text {
  var reader = Reader(xml), parts = List<Text>()
  while reader.next() is some(event) {
    match event {
      :open(tag) => {
        parts.push("({tag.name}")
        for (key, value) in tag.attributes { parts.push("{key}={value}") }
      }
      :close => parts.push(")")
      :text(text) => parts.push("'{text}'")
    }
  }

  parts.join(" ")
}

test outline {
  `<a x="1" y = '>"'><b/>hi</a >`                   => `(a x=1 y=>" (b ) 'hi' )`
  `<?xml version="1.0"?><!DOCTYPE a><!-- < --><a/>` => "(a )"
  `<a><![CDATA[<b>&lt;]]></a>`                      => "(a '<b>&lt;' )"
}

test unescape {
  "&lt;&gt;&amp;lt;&quot;&apos;"       => `<>&lt;"'`
  "&#233;&#x1F600;&#10;"               => "é😀\n"
  "a && b &nbsp; &lt"                  => "a && b &nbsp; &lt"
  "&#xD800;&#99999999999999999999999;" => "&#xD800;&#99999999999999999999999;"
}

test "broken tags are refused" {
  xml = each("<a></b>", "</a>", "<a x></a>", "<a x=1/>", "< a/>", "<!DOCTYPE a [<!ENTITY b 'c'>]>")
  expect outline(xml) fails scan.ParseError { .. }
}

test "a document that's cut short anywhere is refused" {
  xml = `<a x="1"><!-- c --><b y='2'/>t&amp;<![CDATA[d]]></a>`
  for size in 1..xml.size {
    expect outline(xml.first_bytes(size)) fails scan.ParseError { .. }
  }
}
