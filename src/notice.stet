// What the bottom rows say in place of the hints, until the next key.

pub data Notice {
  // Each starts a row. There's a second only after a save, to say how its export went.
  messages: List<Text> = [],
  holds_quit: Bool = false,  // A quit is waiting for the user to read why there's no export.
}

pub fn Notice.new(message: Str) -> Notice { Notice { messages: [message] } }

pub fn Notice.text(self) -> Text { @messages.join("\n") }

// Says something else first, and keeps the news of an export and any quit that it holds up.
pub fn Notice.replace_first(edit self, message: Str) {
  if @messages.is_empty() { @messages.push(message) } else { @messages[0] = message }
}
