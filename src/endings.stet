// Finds the strings that needn't be stored, because they're the end of a longer one. A string runs
// to its zero byte, so "open" can point into "Door open", but "Lid open" can't.

// Returns, for each text, the position of its host: the text that's stored and that it points into.
// A text that isn't the end of any other is its own host.
pub fn find_hosts(texts: [Str]) -> List<Size> {
  claim result.size == texts.size
  claim every at in 0..texts.size {
    result[at] < texts.size and texts[result[at]].bytes.ends_with(texts[at].bytes)
  }

  var hosts: List<Size> = List.filled_by(texts.size, at => at)

  // Sorted by their last bytes first, the texts that end with a text come right after it.
  backwards = texts.map(text => text.bytes.reversed())
  order = hosts.sorted_by(at => backwards[at][..])
  var host = order.last() else return hosts
  for at in reverse order {
    if not texts[host].bytes.ends_with(texts[at].bytes) { host = at }
    hosts[at] = host
  }

  hosts
}
