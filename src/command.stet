// Reads the lines that players type.
import ./crab { Crab }
import ./game { Submission }
import ./orders { Direction, Order }
import ./plan { Plan, Step }
import ./refusal { Refusal }

const max_name_size = 16
const default_room = "beach"

pub type Command =
  | join(name: Text, room: Text)
  | rejoin(name: Text, room: Text, key: Text)
  | help
  | rules
  | quit
  | act(Action)

// What a player can do once they're in a room.
pub type Action =
  | look
  | preview
  | try_out(Plan)
  | deals
  | ready
  | submit(Submission)
  | say(message: Text)
  | tell(name: Text, message: Text)
  | negotiate(Dealing)

pub type Dealing =
  | offer(title: Text, plan: Plan)
  | accept(proposer: Text, title: Text)
  | decline(proposer: Text, title: Text)

// Returns none for a blank line.
pub fn parse(bytes: [u8]) -> Command? {
  line = bytes.utf8() else fail Refusal("That line isn't UTF-8.")
  lowered = line.lower_ascii()
  words = lowered.words().list()
  match words {
    [] => none
    ["join", name] => :join(parse_name(name), default_room)
    ["join", name, room] => :join(parse_name(name), parse_name(room))
    ["join", ..] => fail usage("join NAME [ROOM]")
    ["rejoin", name, room, key] => :rejoin(parse_name(name), parse_name(room), key)
    ["rejoin", ..] => fail usage("rejoin NAME ROOM KEY")
    ["help"] | ["?"] => :help
    ["rules"] => :rules
    ["quit"] => :quit
    ["say", _, ..] => :act(:say(parse_message(after_first_word(line))))
    ["say"] => fail usage("say MESSAGE")
    ["tell", name, _, ..] =>
      :act(:tell(parse_name(name), parse_message(after_first_word(after_first_word(line)))))
    ["tell", ..] => fail usage("tell NAME MESSAGE")
    ["look"] => :act(:look)
    ["preview"] => :act(:preview)
    ["try", ..] => :act(:try_out(parse_plan(words[1..], "try")))
    ["offer", title, ..] => {
      plan = parse_plan(words[2..], "offer TITLE")
      :act(:negotiate(:offer(parse_name(title, "title"), plan)))
    }
    ["offer"] => fail usage("offer TITLE ORDERS")
    ["accept", name, title] => :act(:negotiate(:accept(name, title)))
    ["decline", name, title] => :act(:negotiate(:decline(name, title)))
    ["accept", ..] | ["decline", ..] => fail usage("{words[0]} NAME TITLE")
    ["deals"] => :act(:deals)
    ["ready"] => :act(:ready)
    ["done"] => :act(:submit(:done))
    else => {
      crab = Crab.parse(words[0]) else fail Refusal("That isn't a command. For a list, type: help")
      order = parse_order(words[1..])
        else fail usage("{crab} climb left|right|up, {crab} brace|pull OTHER, {crab} grip")
      :act(:submit(:order(crab, order)))
    }
  }
}

// `lead` is what comes before the orders, to show in an example.
fn parse_plan(words: [Str], lead: Str) -> Plan {
  var plan: Plan = []
  for text in words.join(" ").split(',') {
    plan.push(parse_step(text) else fail usage("{lead} A3 climb left, B2 brace C3"))
  }

  plan
}

fn parse_step(text: Str) -> Step? {
  words = text.words().list()
  Step { crab: try Crab.parse(try words.first()), order: try parse_order(words[1..]) }
}

fn parse_order(words: [Str]) -> Order? {
  match words {
    ["grip"] => :grip
    ["climb", direction] => :climb(try Direction.from_name(direction))
    ["brace", target] => :brace(try Crab.parse(target))
    ["pull", target] => :pull(try Crab.parse(target))
    else => none
  }
}

fn after_first_word(line: Str) -> Str {
  word = line.words().first() else panic("the line has a word")
  line.trim()[word.size..].trim()
}

// With a control character, a message could pass for someone else's, or take over a terminal.
fn parse_message(text: Str) -> Text {
  if text.char_list().any(char => char.is_unsafe_to_print()) {
    fail Refusal("A message can't have control characters.")
  }

  text
}

fn usage(form: Str) -> Refusal { Refusal("Type it like this: {form}") }

// Others see a name, so it mustn't be able to pass for a message or for another name.
fn parse_name(word: Str, noun: Str = "name") -> Text {
  if word.size > max_name_size or not word.bytes.all(byte => byte.is_letter() or byte.is_digit()) {
    fail Refusal("A {noun} is up to {max_name_size} letters (a to z) and digits.")
  }

  word
}
