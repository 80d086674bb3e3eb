// The record of every number that has been given out. Nothing is ever removed from it, so a message
// that's gone still holds its number.

import json
import ./catalog { Message, Number, max_number }
import ./json_errors

pub type Ledger { pub readonly numbers: Map<Text, Number> = Map(), pub readonly highest: Int = 0 }
  claim 0 <= @highest <= max_number
  claim every _, number in @numbers { number <= @highest }

  // No two messages have the same number.
  claim every key, number in @numbers {
    every other_key, other_number in @numbers { key == other_key or number != other_number }
  }

// Any number that fits a table's two bytes may have shipped, so the ledger has to hold it.
claim every shipped: u16 { Number.of(shipped) is not none }

pub data Unreadable { reason: Text }
pub data SharedNumber { number: Number, first_key: Text, second_key: Text }
pub data OutOfNumbers { key: Text }

// A line of an earlier ledger that a later one has lost or changed.
pub data LostLine { key: Text, number: Number }

pub fn SharedNumber.reason(self) -> Text {
  "{json.quote(@first_key)} and {json.quote(@second_key)} both have number {@number}"
}

pub fn Ledger.empty() -> Ledger { Ledger {} }

pub fn Ledger.of(numbers: Map<Text, Number>) -> Ledger {
  claim succeeds == every key, number in numbers {
    every other_key, other_number in numbers { key == other_key or number != other_number }
  }

  claim if succeeds { result.numbers == numbers }

  var owners = Map<Number, Text>(), highest = 0
  for key, number in numbers {
    invariant every taken, owner in owners { numbers.get(owner) == taken and not _rest.has(owner) }

    if owners.get(number) is some(first_key) {
      fail SharedNumber { number, first_key, second_key: key }
    }

    owners[number] = key
    highest = max(highest, number)
  }

  Ledger { numbers, highest }
}

// Whether every message that had a number still has the same one.
pub spec fn keeps_numbers(earlier: Ledger, later: Ledger) -> Bool {
  every key, number in earlier.numbers { later.numbers.get(key) == number }
}

// Whether the ledger has each message's number, under that message's key.
pub spec fn are_recorded(messages: [Message], ledger: Ledger) -> Bool {
  every message in messages { ledger.numbers.get(message.key) == message.number }
}

// Of the earlier ledger's lines that this one doesn't have, returns the one with the lowest number.
pub fn Ledger.lowest_lost_line(self, earlier: Ledger) -> LostLine? {
  claim (result is none) == keeps_numbers(earlier, self)
  claim if result is some(lost) {
    earlier.numbers.get(lost.key) == lost.number
      and @numbers.get(lost.key) != lost.number
      and every key, number in earlier.numbers {
        if number < lost.number { @numbers.get(key) == number }
      }
  }

  var lowest: LostLine? = none
  for key, number in earlier.numbers {
    if @numbers.get(key) == number { continue }
    if lowest is some(lost) and lost.number < number { continue }
    lowest = LostLine { key, number }
  }

  lowest
}

// Returns the message's number, giving it one if it's new. A gap below the highest number isn't
// used, since it may be a number that shipped before the ledger was started.
pub fn Ledger.number_for(edit self, key: Str) -> Number {
  claim keeps_numbers(old self, self)
  claim fails == (not (old @numbers).has(key) and old @highest == max_number)
  claim if succeeds { @numbers.get(key) == result }

  // A number that has shipped is never given to a different message.
  claim if succeeds {
    every owner, shipped in old @numbers { (result == shipped) == (key == owner) }
  }

  if @numbers.get(key) is some(number) { return number }
  next = Number.of(@highest + 1) else fail OutOfNumbers { key }
  @numbers[key] = next
  @highest = next
  next
}

// The file is a JSON object that gives each key's number.
fn written(numbers: Map<Text, Number>) -> Text { json.pretty(json.encode(numbers)) + "\n" }

pub fn Ledger.file_contents(self) -> Text { written(@numbers) }

// Whether these are the very bytes that would be saved for the numbers that they hold.
fn is_as_written(contents: [u8]) -> Bool {
  numbers = json.decode_saved<Map<Text, Number>>(contents) catch _ { return false }
  written(numbers).bytes == contents
}

pub fn Ledger.parse(contents: [u8]) -> Ledger {
  claim if succeeds {
    json.decode_saved<Map<Text, Number>>(contents) returns numbers and result.numbers == numbers
  }

  // `decode_saved` would read it as U+FFFD, which makes another key. A file that's just as we'd
  // write it hides no other key. Ours never have such a half, but `json.pretty` doesn't claim that,
  // so it's the second test that lets `reads_back` be proved.
  if json.has_lone_surrogate(contents) and not is_as_written(contents) {
    fail Unreadable { reason: "has half of a surrogate pair" }
  }

  numbers = json.decode_saved<Map<Text, Number>>(contents) catch e {
    fail Unreadable { reason: json_errors.describe(e) }
  }

  Ledger.of(numbers)
}

// The next build reads back exactly the numbers that this one saved.
pub proof fn reads_back(ledger: Ledger) {
  claim Ledger.parse(ledger.file_contents().bytes).numbers == ledger.numbers

  // The Map that's read has the same entries in the same order, so it's written the same way.
  maps_go_by_entries()
}
