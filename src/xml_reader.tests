fn parse(input: [u8]) -> Element {
  var reader = Reader(input, [Binding { prefix: "", namespace: "outer" }])
  reader.read_element()
}

const sample = "<a x='1' xmlns:p=\"inner\" p:y = '>' >héllo<p:b/><c xmlns='other'><d/></c ></a>"

test "an element has its attributes, its text and its children" {
  element = parse(sample)
  expect element.is_named("outer", "a")
  expect element.attribute("x") == "1"
  expect element.attribute("y") is none
  expect element.attribute("y", "inner") == ">"
  expect element.text() == "héllo"
  expect element.child_elements().map(child => child.namespace) == ["inner", "other"]
  expect element.child_elements()[1].children_named("other", "d").size == 1
}

test "an element is incomplete until its last byte has arrived" {
  for size in 0..sample.size { expect parse(sample.bytes[..size]) fails :incomplete }
}

test "malformed XML is refused" {
  expect parse(each("a", "<>", "<1/>", "<a></b>", "<a/ >", "<a:b:c/>")) fails :malformed
  expect parse(each("<a x/>", "<a x=1/>", "<a x='1'y='2'/>", "<a x='/><b/>")) fails :malformed
  expect parse(each("<a x='1' x='2'/>", "<a>\u{1}</a>", "<a>\u{FFFF}</a>")) fails :malformed
  expect parse(concat(["<a>", [u8(0xFF)], "</a>"])) fails :malformed
}

test "a prefix has to be declared, and lasts only as long as its element" {
  expect parse("<a><b xmlns:p='n'/><p:c/></a>") fails :malformed
  expect parse("<a xmlns:p='n' xmlns:q='n' p:x='1' q:x='2'/>") fails :malformed
  expect parse(each("<a xmlns:p=''/>", "<a xmlns:xml='n'/>")) fails :malformed
}

test "comments, processing instructions and DTDs are restricted" {
  expect parse(each("<a><!-- b --></a>", "<?b?>", "<!DOCTYPE a>")) fails :restricted
}

test "nesting and namespaces are limited" {
  expect parse("<a>".repeat(32) + "</a>".repeat(32)) succeeds
  expect parse("<a>".repeat(33)) fails :too_complex
  expect parse("<a xmlns='{"n".repeat(513)}'/>") fails :too_complex
}
