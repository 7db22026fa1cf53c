// How a message writes a name or a value, so that it can't be taken for another one, or for the
// words around it.

must only panic explicitly

import ./policy { Value }

// What a message says in place of a value, for a variant that has none.
internal const no_value = "unspecified"

const word_bytes = ascii_set_where(byte => {
  byte.is_letter() or byte.is_digit() or byte is '-' | '_' | '.' | '/' | '@' | '+'
})

internal fn name(text: Str) -> Text {
  is_plain = not text.is_empty() and text.bytes.all(byte => word_bytes.has(byte))
  if is_plain { text } else { quoted(text) }
}

internal fn names(texts: [Text]) -> Text { texts.map(text => name(text)).join(", ") }

internal fn value(shown: Value) -> Text {
  match shown {
    :number(_) | :range(_, _) => "{shown}"
    :label(word) if word == no_value or spells_a_number(word) => quoted(word)
    :label(word) => name(word)
  }
}

// A reader takes digits for a number even if they wouldn't fit in an Int.
fn spells_a_number(word: Str) -> Bool {
  digits = word.strip_prefix("+") else word.strip_prefix("-") else word
  not digits.is_empty() and digits.bytes.all(byte => byte.is_digit())
}

// This escapes as a LogLine does, but never cuts a long text short.
fn quoted(text: Str) -> Text {
  var inside = ""
  for char in text.chars {
    if char is '"' | '\\' or char.is_unsafe_to_print() {
      for byte in "{char}".bytes { inside.add("\\x{byte.hex(2)}") }
    } else {
      inside.push_char(char)
    }
  }

  "\"{inside}\""
}
