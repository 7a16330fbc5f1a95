// Reads the lines that players type.
import ./refusal { Refusal }

const max_name_size = 16
const default_room = "beach"

pub type Command = join(name: Text, room: Text) | quit

// Returns none for a blank line.
pub fn parse(bytes: [u8]) -> Command? {
  line = bytes.utf8() else fail Refusal("That line isn't UTF-8.")
  if line.is_blank() { return none }

  lowered = line.lower_ascii()
  match lowered.words().list() {
    ["join", name] => :join(parse_name(name), default_room)
    ["join", name, room] => :join(parse_name(name), parse_name(room))
    ["join", ..] => fail usage("join NAME [ROOM]")
    ["quit"] => :quit
    else => fail Refusal("That isn't a command.")
  }
}

fn usage(form: Str) -> Refusal { Refusal("Type it like this: {form}") }

// Others see a name, so it mustn't be able to pass for a message or for another name.
fn parse_name(word: Str) -> Text {
  if word.size > max_name_size or not word.bytes.all(byte => byte.is_letter() or byte.is_digit()) {
    fail Refusal("A name is up to {max_name_size} letters (a to z) and digits.")
  }

  word
}
