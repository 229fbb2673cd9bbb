fn parse(input: [u8]) -> Element {
  var reader = Reader(input, [Binding { prefix: "", namespace: "outer" }])
  reader.read_element()
}

const sample = "<a x='1' xmlns:p=\"inner\" p:y = '>' >héllo<p:b/><c xmlns='other'><d/></c ></a>"

test "an element has its attributes, its text and its children" {
  element = parse(sample)
  expect element.is_named("outer", "a")
  expect element.attribute("x") == "1"
  expect element.attribute("y") is none
  expect element.attribute("y", "inner") == ">"
  expect element.text() == "héllo"
  expect element.child_elements().map(child => child.namespace) == ["inner", "other"]
  expect element.child_elements()[1].children_named("other", "d").size == 1
}

test "an element is incomplete until its last byte has arrived" {
  for size in 0..sample.size { expect parse(sample.bytes[..size]) fails :incomplete }
}

test "malformed XML is refused" {
  expect parse(each("a", "<>", "<1/>", "<a></b>", "<a/ >", "<a:b:c/>")) fails :malformed
  expect parse(each("<a x/>", "<a x=1/>", "<a x='1'y='2'/>", "<a x='/><b/>")) fails :malformed
  expect parse(each("<a x='1' x='2'/>", "<a>\u{1}</a>", "<a>\u{FFFF}</a>")) fails :malformed
  expect parse(concat(["<a>", [u8(0xFF)], "</a>"])) fails :malformed
}

test "a prefix has to be declared, and lasts only as long as its element" {
  expect parse("<a><b xmlns:p='n'/><p:c/></a>") fails :malformed
  expect parse("<a xmlns:p='n' xmlns:q='n' p:x='1' q:x='2'/>") fails :malformed
  expect parse(each("<a xmlns:p=''/>", "<a xmlns:xml='n'/>")) fails :malformed
}

test "comments, processing instructions and DTDs are restricted" {
  expect parse(each("<a><!-- b --></a>", "<?b?>", "<!DOCTYPE a>")) fails :restricted
}

test "nesting and namespaces are limited" {
  expect parse("<a>".repeat(32) + "</a>".repeat(32)) succeeds
  expect parse("<a>".repeat(33)) fails :too_complex
  expect parse("<a xmlns='{"n".repeat(513)}'/>") fails :too_complex
}

const escaped_sample = "<a x='&apos;&#10;\r\n'>&lt;&amp;lt;&#233;&#xE9;\r\n<![CDATA[<b>&amp;]]></a>"

test "references are expanded once, and not inside CDATA" {
  element = parse(escaped_sample)
  expect element.attribute("x") == "'\n "
  expect element.text() == "<&lt;éé\n<b>&amp;"
  for size in 0..escaped_sample.size {
    expect parse(escaped_sample.bytes[..size]) fails :incomplete
  }
}

test "each of XML's five named references is known" {
  expect parse("<a>&amp;&lt;&gt;&quot;&apos;</a>").text() == "&<>\"'"
}

test "a reference has to be to a character that XML allows" {
  bad = each(
    "&",
    "&;",
    "&#;",
    "&#0;",
    "&#-1;",
    "&#xD800;",
    "&#x110000;",
    "&#99999999999999999999;",
    "]]>",
  )
  expect parse("<a>{bad}</a>") fails :malformed
  expect parse("<a>&nbsp;</a>") fails :restricted
}

test "an element is written without its sender's prefixes" {
  expect parse(sample).write("outer")
    == "<a x='1' xmlns:n1='inner' n1:y='&gt;'>héllo<b xmlns='inner'/><c xmlns='other'><d/></c></a>"

  unchanged = "<a xml:lang='fr'><xml:b><c/></xml:b><d xmlns=''/></a>"
  expect parse(unchanged).write("outer") == unchanged
}

test "whatever text is written, it reads back as text" (start: Text) {
  text = start + "</a><b x='\"&amp;]]>\t\r\n"
  if not text.chars.all(is_xml_char) { return }
  element = Element {
    namespace: "inner",
    name: "a",
    attributes: [Attribute { namespace: "other", name: "x", value: text }],
    children: [:text(text)],
  }

  expect parse(element.write("outer")) == element
}

test "with any one byte changed, a sample is refused or is written so that it reads back" {
  original = each(sample, escaped_sample)
  for at in 0..original.size {
    for byte in "<>&;:'\"/= x\u{0}".bytes {
      var input = copy original.bytes
      input[at] = byte
      written = (parse(input) catch _ { continue }).write("outer")
      expect parse(written).write("outer") == written
    }
  }
}
