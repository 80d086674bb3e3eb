// Decides which bank holds each string, and where.

import ./catalog { BankSize, max_banks }
import ./endings

pub data Place { bank: Size, offset: Size }

// The part of each bank that's in use, and a place for each text.
pub data Layout { banks: List<List<u8>>, places: List<Place> }

pub data OutOfBanks { needed_bytes: Int }

// Whether the text and then a zero byte are at this place, all within the one bank.
pub spec fn holds(banks: [List<u8>], place: Place, text: [u8]) -> Bool {
  end = place.offset + text.size
  place.bank < banks.size
    and end < banks[place.bank].size
    and banks[place.bank][place.offset..end] == text
    and banks[place.bank][end] == 0
}

spec fn are_within_limits(banks: [List<u8>], bank_size: Int) -> Bool {
  banks.size <= max_banks and every bank in banks { bank.size <= bank_size }
}

// Whether the device can hold these banks, and every text is whole inside one of them.
pub spec fn is_sound(layout: Layout, texts: [Str], bank_size: Int) -> Bool {
  are_within_limits(layout.banks, bank_size)
    and layout.places.size == texts.size
    and every at in 0..texts.size { holds(layout.banks, layout.places[at], texts[at].bytes) }
}

// Adds a text to the first bank that has room. Returns none if that would take too many banks.
fn store(edit banks: List<List<u8>>, bank_size: BankSize, text: [u8]) -> Place? {
  require text.size < bank_size
  claim if are_within_limits(old banks, bank_size) { are_within_limits(banks, bank_size) }
  claim if result is some(place) { holds(banks, place, text) }

  // What's already stored stays where it is.
  claim banks.size >= (old banks).size
  claim every at in 0..(old banks).size { banks[at].starts_with((old banks)[at]) }

  bank = banks.find_where(each => each.size + text.size < bank_size) else banks.size
  if bank >= max_banks { return none }
  if bank == banks.size { banks.push([]) }
  offset = banks[bank].size
  banks[bank].extend(text)
  banks[bank].push(0)
  Place { bank, offset }
}

// Stores the hosts in this order, and points each text into its host.
fn pack_in_order(texts: [Str], hosts: [Size], order: [Size], bank_size: BankSize) -> Layout? {
  proved require hosts.size == texts.size
  proved require every at in 0..texts.size {
    hosts[at] < texts.size and texts[hosts[at]].bytes.ends_with(texts[at].bytes)
  }

  claim if result is some(layout) { is_sound(layout, texts, bank_size) }

  var banks = List<List<u8>>()
  var stored: List<Place?> = List.filled(texts.size, none)
  for host in order {
    invariant stored.size == texts.size and are_within_limits(banks, bank_size)
    invariant every at in 0..texts.size {
      if stored[at] is some(place) { holds(banks, place, texts[at].bytes) }
    }

    stored[host] = try store(edit banks, bank_size, texts[host].bytes)
  }

  var places = List<Place>()
  for at, host in hosts {
    invariant places.size == at

    // A text ends where its host does, so it's in the same bank and has the same zero byte.
    invariant every done in 0..at { holds(banks, places[done], texts[done].bytes) }

    start = stored[host] else panic("every host is in the order")
    places.push(Place {
      bank: start.bank,
      offset: start.offset + texts[host].size - texts[at].size,
    })
  }

  Layout { banks, places }
}

// Packs the texts into few banks, though not always the fewest possible. Each text has to be
// shorter than a bank.
pub fn pack(texts: [Str], bank_size: BankSize) -> Layout {
  claim if succeeds { is_sound(result, texts, bank_size) }

  hosts = endings.find_hosts(texts)
  var order = hosts.sorted()
  order.dedup()
  longest_first = pack_in_order(texts, hosts, order.sorted_by(at => -texts[at].size), bank_size)

  // Longest first usually needs fewer banks, but not always. The given order is the old writer's,
  // so trying it too means that we never need more banks than it does.
  if pack_in_order(texts, hosts, order, bank_size) is some(layout) {
    if not (longest_first is some(other) and other.banks.size <= layout.banks.size) {
      return layout
    }
  }

  longest_first else fail OutOfBanks { needed_bytes: order.sum(at => texts[at].size + 1) }
}
