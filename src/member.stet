// A room's members: whether each is present, and how mail reaches those who are.
import sha256
import ./mail { ClientId, Letter, Mail }

// Someone who goes in the middle of a game keeps their seat. The others wait for one who was cut
// off, for a while, but not for one who's away.
pub type Presence = connected(ClientId) | cut_off(until: MonotonicTime) | away

pub data Member {
  name: Text,
  key: Text,
  presence: Presence,
  wants_game: Bool = false,
  holds_room_until: MonotonicTime? = none,  // Being cut off in a game sets it, until they're back.
}

pub fn Member.is_overdue(self, now: MonotonicTime) -> Bool {
  @presence is :cut_off(until) and now >= until
}

pub fn Member.holds_room(self, now: MonotonicTime) -> Bool {
  @holds_room_until is some(until) and now < until
}

pub fn is_anyone_awaited(members: [Member], now: MonotonicTime) -> Bool {
  members.any(member => member.presence is not :away and not member.is_overdue(now))
}

pub fn seat_with_key(members: [Member], name: Str, key: Str) -> Int? {
  members.find_where(member => member.name == name and sha256.constant_time_eq(member.key, key))
}

pub fn Member.tell(self, text: Str, edit post: Mail) {
  if @presence is :connected(client) { post.push(Letter { client, text }) }
}

pub fn letters_to(members: [Member], text: Str) -> Mail {
  claim tells_everyone(result, members, text)

  var post: Mail = []
  for member in members { member.tell(text, edit post) }
  post
}

pub spec fn tells_everyone(post: [Letter], members: [Member], text: Str) -> Bool {
  every member in members {
    if member.presence is :connected(client) {
      any letter in post { letter.client == client and letter.text == text }
    }
  }
}
