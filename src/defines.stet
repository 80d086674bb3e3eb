// The lines of the firmware's C header, which give each message's number a name.

import ./catalog { Message, are_in_order }
import ./ledger { Ledger, are_recorded, keeps_numbers }

// `first_key` has the lower number.
pub data SharedName { name: Text, first_key: Text, second_key: Text }

// What a key's code point becomes in its name.
spec fn name_byte(code: Int) -> u8 {
  match code {
    'a'..='z' => u8(code - 'a' + 'A')
    'A'..='Z' | '0'..='9' => u8(code)
    else => '_'
  }
}

spec fn name_bytes(key: Str) -> [u8] { "MSG_".bytes + utf8_chars(key).map(code => name_byte(code)) }

fn name_of(key: Str) -> Text {
  claim result.bytes == name_bytes(key)

  // No key can end its line early, or put anything but a name in the firmware's code.
  claim every byte in result.bytes { byte is 'A'..='Z' | '0'..='9' | '_' }

  var name = "MSG_"
  for c in key.chars {
    name.push_char(if c is 'a'..='z' | 'A'..='Z' | '0'..='9' { c.upper_ascii() } else { '_' })
  }

  name
}

spec fn have_own_names(messages: [Message]) -> Bool {
  every later in 0..messages.size {
    every earlier in 0..later {
      name_bytes(messages[earlier].key) != name_bytes(messages[later].key)
    }
  }
}

// The messages are in order of their numbers, so of the pairs that share a name, the first that's
// found is the one whose higher number is lowest.
pub fn header(messages: [Message]) -> Text {
  proved require are_in_order(messages)
  claim succeeds == have_own_names(messages)
  claim if succeeds {
    result.bytes == messages.flat_map(each => "#define {name_of(each.key)} {each.number}\n".bytes)
  }

  var keys_by_name = Map<Text, Text>(), lines = ""
  for at, message in messages {
    invariant every earlier in 0..at {
      any taken, _ in keys_by_name { taken.bytes == name_bytes(messages[earlier].key) }
    }

    invariant every taken, _ in keys_by_name {
      any earlier in 0..at { taken.bytes == name_bytes(messages[earlier].key) }
    }

    name = name_of(message.key)
    if keys_by_name.get(name) is some(first_key) {
      fail SharedName { name, first_key, second_key: message.key }
    }

    lines.add("#define {name} {message.number}\n")
    keys_by_name[name] = message.key
  }

  lines
}

// A later build gives a message the number that was printed for it, and gives no other message that
// number.
pub proof fn numbers_last(printed: [Message], ledger: Ledger, built: [Message], later: Ledger) {
  require are_recorded(printed, ledger), keeps_numbers(ledger, later), are_recorded(built, later)
  claim every was in printed {
    every now in built { (was.key == now.key) == (was.number == now.number) }
  }
}
