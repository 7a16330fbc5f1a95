// A room, where a group of players gathers.
import ./crab { max_players }
import ./mail { ClientId, Letter, Mail }
import ./refusal { Refusal }

type Member { name: Text, client: ClientId }

pub type Room { members: List<Member> = [] }

pub fn Room.new() -> Room { Room {} }

pub fn Room.is_deserted(self) -> Bool { @members.is_empty() }

pub fn Room.join(edit self, name: Str, client: ClientId, edit post: Mail) {
  if @members.any(member => member.name == name) { fail Refusal("That name is taken.") }
  if @members.size == max_players { fail Refusal("That room is full. Try another.") }

  @members.push(Member { name, client })
  names = @members.map(member => member.name).join(", ")
  @announce("{name} joined. In the room: {names}.", edit post)
}

pub fn Room.leave(edit self, name: Str, edit post: Mail) {
  @members.retain(member => member.name != name)
  @announce("{name} left.", edit post)
}

fn Room.announce(self, text: Str, edit post: Mail) {
  for member in @members { member.tell(text, edit post) }
}

fn Member.tell(self, text: Str, edit post: Mail) { post.push(Letter { client: @client, text }) }
