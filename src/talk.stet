// Breaks talk into lines that each begin with its label. If the reader's terminal broke a line
// instead, the next row could pass for someone else's.

const max_size = 80

// Returns a message's lines as one text, so that they arrive together.
pub fn labeled(label: Str, message: Str) -> Text { lines_of(label, message).join("\n") }

fn lines_of(label: Str, message: Str) -> List<Text> {
  require label.size <= max_size - 4  // Any character fits beside it.
  claim every line in result { line.size <= 80 and line.starts_with(label) }
  claim spells_out(result, label, message)
  claim terminates

  if message == "" { return [] }
  words = first_line(message, max_size - label.size)

  // allow(deep-input): a message is one line of input, so it makes fewer than forty.
  [label + words] + lines_of(label, message[message.skip(words.size, " ")..])
}

fn first_line(message: Str, width: Size) -> Str {
  if message.size <= width { return message }
  space = message.bytes[..=width].find_last(' ') else return message.first_bytes(width)
  message[..space].trim_end_chars(" ")
}

// Whether the lines hold all of the message after their labels, but for the spaces at the breaks.
spec fn spells_out(lines: [Text], label: Str, message: [u8]) -> Bool {
  line = lines.first() else return message.is_empty()
  words = line.bytes.strip_prefix(label) else return false
  message.starts_with(words)
    and spells_out(lines[1..], label, message[message.skip(words.size, " ")..])
}
