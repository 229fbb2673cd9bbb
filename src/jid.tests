test "an address is split into its parts" {
  expect parse("center") == Jid { name: none, domain: "center", resource: none }
  expect parse("ann@center") == Jid { name: Name("ann"), domain: "center", resource: none }
  expect parse("ann@center/My Phone/a@b")?.resource == Resource("My Phone/a@b")
}

test "a name has one spelling" {
  expect parse("ANN@Center.") == parse("ann@center")
  expect parse("Jose\u{301}@center")?.name == Name("josé")
  expect parse("अनु@center")?.name == Name("अनु")
}

test "a malformed address is refused" {
  expect parse(each("", "@center", "ann@", "ann@center/", "a@b@c", "a b@c", "a'@c")) is none
  expect parse(each("ann\u{200B}@center", "ann\u{A0}@center", "ann@center/\n")) is none
  expect parse("{"a".repeat(1023)}@center") is not none
  expect parse("{"a".repeat(1024)}@center") is none
}

test "a name that the server writes reads back as the same name" (text: Text) {
  if parse_name(text) is some(name) { expect parse_name(Text(name)) == name }
}

// Random text seldom has a character next to just the mark that it composes with.
test "every character that's accepted reads back, whether it's typed whole or in parts" {
  set_time_limit(120s)
  for code in 0..=0x10FFFF {
    c = Char.of(u32(code)) else continue
    if not unicode.is_printable(c) { continue }
    for typed in ["{c}", unicode.nfd("{c}")] {
      if parse_name(typed) is some(name) { expect parse_name(Text(name)) == name }
      if parse_domain(typed) is some(domain) { expect parse_domain(domain) == domain }
      if parse_resource(typed) is some(resource) {
        expect parse_resource(Text(resource)) == resource
      }
    }
  }
}
