// Quotes a script's text for a reply.
import json

// Returns a JSON string with nothing in it that could end a line, steer a terminal or turn the text
// around. JSON by itself escapes only ASCII's controls.
pub fn quote(text: Str) -> Text {
  var quoted = ""
  for c in json.quote(text).chars {
    if not c.is_unsafe_to_print() {
      quoted.push_char(c)
    } else if Int(c) <= 0xffff {
      quoted.add(escape(Int(c)))
    } else {
      // JSON writes these as UTF-16 does, in two halves.
      rest = Int(c) - 0x10000
      quoted.add(escape(0xd800 + (rest >> 10)) + escape(0xdc00 + (rest & 0x3ff)))
    }
  }

  quoted
}

fn escape(unit: Int) -> Text { "\\u{unit.hex(4)}" }

expect quote("né\n\u{85}\u{10fe80}") == `"né\n\u0085\udbff\ude80"`

test "a quoted text reads back as it was" (text: Text) {
  expect json.decode<Text>(quote(text)) == text
}
