// The lines of the firmware's C header, which give each message's number a name.

import ./catalog { Message }

// `first_key` has the lower number.
pub data SharedName { name: Text, first_key: Text, second_key: Text }

fn name_of(key: Str) -> Text {
  var name = "MSG_"
  for c in key.chars {
    name.push_char(if c is 'a'..='z' | 'A'..='Z' | '0'..='9' { c.upper_ascii() } else { '_' })
  }

  name
}

// The messages are in order of their numbers, so of the pairs that share a name, the first that's
// found is the one whose higher number is lowest.
pub fn header(messages: [Message]) -> Text {
  var keys_by_name = Map<Text, Text>(), lines = ""
  for message in messages {
    name = name_of(message.key)
    if keys_by_name.get(name) is some(first_key) {
      fail SharedName { name, first_key, second_key: message.key }
    }

    lines.add("#define {name} {message.number}\n")
    keys_by_name[name] = message.key
  }

  lines
}
