// Decides which bank holds each string, and where.

import ./catalog { BankLimit, Edition }
import ./endings
import ./old_packing { Progress, after_text, after_texts, is_no_further, more_texts_go_further }

pub data Place { bank: Size, offset: Size }

// The part of each bank that's in use, and a place for each text.
pub data Layout { banks: List<List<u8>>, places: List<Place> }

pub data TooManyBanks { edition: Text?, needed_bytes: Int, max_banks: BankLimit }

// Whether the text and then a zero byte are at this place, all within the one bank.
pub spec fn holds(banks: [List<u8>], place: Place, text: [u8]) -> Bool {
  end = place.offset + text.size
  place.bank < banks.size
    and end < banks[place.bank].size
    and banks[place.bank][place.offset..end] == text
    and banks[place.bank][end] == 0
}

spec fn are_within_limits(banks: [List<u8>], edition: Edition) -> Bool {
  banks.size <= edition.max_banks and every bank in banks { bank.size <= edition.bank_size }
}

// Whether the edition's device can hold these banks, and every text is whole inside one of them.
pub spec fn is_sound(layout: Layout, texts: [Str], edition: Edition) -> Bool {
  are_within_limits(layout.banks, edition)
    and layout.places.size == texts.size
    and every at in 0..texts.size { holds(layout.banks, layout.places[at], texts[at].bytes) }
}

spec fn progress_of(banks: [List<u8>]) -> Progress {
  Progress { banks: banks.size, used: if banks.last() is some(bank) { bank.size } else { 0 } }
}

// Whether the texts fitted in no more banks than the old writer takes for them, if it can fit them.
spec fn is_as_small_as_old(layout: Layout?, texts: [Str], edition: Edition) -> Bool {
  old_count = after_texts(texts, edition.bank_size).banks
  if layout is some(found) { found.banks.size <= old_count } else { old_count > edition.max_banks }
}

spec fn is_rising(order: [Size]) -> Bool {
  every at in 1..order.size { order[at - 1] < order[at] }
}

// Adds a text to the first bank that has room. Returns none if that would take more banks than the
// edition has.
fn store(edit banks: List<List<u8>>, edition: Edition, text: [u8]) -> Place? {
  require text.size < edition.bank_size
  claim if are_within_limits(old banks, edition) { are_within_limits(banks, edition) }
  claim if result is some(place) { holds(banks, place, text) }

  // What's already stored stays where it is.
  claim banks.size >= (old banks).size
  claim every at in 0..(old banks).size { banks[at].starts_with((old banks)[at]) }

  // Trying every bank is never worse than trying just the last.
  spec in_last_bank = after_text(progress_of(old banks), text.size, edition.bank_size)
  claim if result is none {
    in_last_bank.banks > edition.max_banks
  } else {
    is_no_further(progress_of(banks), in_last_bank)
  }

  bank = banks.find_where(each => each.size + text.size < edition.bank_size) else banks.size
  if bank >= edition.max_banks { return none }
  if bank == banks.size { banks.push([]) }
  offset = banks[bank].size
  banks[bank].extend(text)
  banks[bank].push(0)
  Place { bank, offset }
}

// How many texts come up to and including the last of the first `done` hosts in a rising order.
spec fn passed(order: [Size], done: Int) -> Int {
  if order.get(done - 1) is some(host) { host + 1 } else { 0 }
}

// Stores the hosts in this order, and points each text into its host. Returns none if they don't
// fit in the edition's banks.
fn pack_in_order(texts: [Str], hosts: [Size], order: [Size], edition: Edition) -> Layout? {
  proved require hosts.size == texts.size
  proved require every at in 0..texts.size {
    hosts[at] < texts.size and texts[hosts[at]].bytes.ends_with(texts[at].bytes)
  }

  claim if result is some(layout) { is_sound(layout, texts, edition) }
  claim if is_rising(order) { is_as_small_as_old(result, texts, edition) }

  var banks = List<List<u8>>()
  var stored: List<Place?> = List.filled(texts.size, none)
  for done, host in order {
    invariant stored.size == texts.size and are_within_limits(banks, edition)
    invariant every at in 0..texts.size {
      if stored[at] is some(place) { holds(banks, place, texts[at].bytes) }
    }

    invariant if is_rising(order) {
      is_no_further(
        progress_of(banks),
        after_texts(texts[..passed(order, done)], edition.bank_size),
      )
    }

    // The old writer also stores the texts that we skip, which can only take it further.
    proof if is_rising(order) and host < texts.size {
      more_texts_go_further(texts, passed(order, done), host, edition.bank_size)
      more_texts_go_further(texts, host + 1, texts.size, edition.bank_size)
    }

    stored[host] = try store(edit banks, edition, texts[host].bytes)
  }

  var places = List<Place>()
  for at, host in hosts {
    // A text ends where its host does, so it's in the same bank and has the same zero byte.
    invariant every done in 0..at { holds(banks, places[done], texts[done].bytes) }

    start = stored[host] else panic("every host is in the order")
    places.push(Place {
      bank: start.bank,
      offset: start.offset + texts[host].size - texts[at].size,
    })
  }

  Layout { banks, places }
}

// Of the layouts that fitted, returns the one with fewer banks. A tie goes to `preferred`.
fn with_fewer_banks(take preferred: Layout?, take other: Layout?) -> Layout? {
  match take (preferred, other) {
    (some(first), some(second)) => if second.banks.size < first.banks.size { second } else { first }
    (some(only), none) | (none, some(only)) => only
    (none, none) => none
  }
}

// Packs the texts into few banks, though not always the fewest possible. Each text has to be
// shorter than a bank.
pub fn pack(texts: [Str], edition: Edition) -> Layout {
  claim if succeeds { is_sound(result, texts, edition) }

  spec old_count = after_texts(texts, edition.bank_size).banks
  claim if succeeds { result.banks.size <= old_count } else { old_count > edition.max_banks }

  hosts = endings.find_hosts(texts)
  var order = hosts.sorted()
  order.dedup()

  // Longest first usually needs fewer banks, but not always. The given order is the old writer's,
  // so trying it too means that we never need more banks than it does.
  longest_first = pack_in_order(texts, hosts, order.sorted_by(at => -texts[at].size), edition)
  as_given = pack_in_order(texts, hosts, order, edition)
  with_fewer_banks(longest_first, as_given) else fail TooManyBanks {
    edition: edition.name,
    needed_bytes: order.sum(at => texts[at].size + 1),
    max_banks: edition.max_banks,
  }
}
