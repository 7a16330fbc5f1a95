// What a change has to tell the clients. The rules collect it here, and never touch a socket.

pub type ClientId = distinct Int

// `text` is one or more lines, without the last line's ending.
pub data Letter { client: ClientId, text: Text }

pub type Mail = List<Letter>
