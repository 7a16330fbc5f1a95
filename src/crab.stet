// The players' seats and their crabs. Seat A has the crabs A1, A2 and A3.

pub const min_players = 3
pub const max_players = 7
pub const crabs_per_player = 3

const seat_letters = "ABCDEFG"

pub type PlayerCount = Int where min_players <= it <= max_players
pub type Seat = Int where 0 <= it < max_players
pub type CrabIndex = Int where 0 <= it < crabs_per_player

pub data Crab { owner: Seat, index: CrabIndex }

pub Crab is Shown {
  fn text(self) -> Text { "{seat_letter(@owner)}{@index + 1}" }
}

pub fn seat_letter(seat: Seat) -> Char { Char(seat_letters[seat]) }

// Reads a name such as "B2" or "b2".
pub fn Crab.parse(word: Str) -> Crab? {
  [letter, digit] = word.bytes else return none
  Crab {
    owner: try Seat.of(Int(letter.lower_ascii()) - 'a'),
    index: try CrabIndex.of(Int(digit) - '1'),
  }
}

test "every crab's name reads back" (crab: Crab) { expect Crab.parse("{crab}") == crab }

expect ["", "a", "a0", "a4", "h1", "a11", "é"].all(word => Crab.parse(word) is none)
