// What names an account, a building or a place. It has only one spelling and needs no escaping in a
// path, so "Gorkha" and "gorkha " can't become two districts.
pub type Code = Text where is_code(it), "must be 1 to 64 of a-z, 0-9, - and _"

fn is_code(text: Str) -> Bool {
  1 <= text.size <= 64 and text.bytes.all(byte => byte is 'a'..='z' | '0'..='9' | '-' | '_')
}

expect is_code("gorkha") and is_code("12-3011_1712") and is_code("a".repeat(64))
expect not is_code(each("", "Gorkha", "gorkha ", "..", "a/b", "é", "a".repeat(65)))
