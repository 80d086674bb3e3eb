import ./samples { Word, spelled }

test "a text points into a longer one that ends with it" {
  expect find_hosts(["open", "Door open", "pen", "Door"]) == [1, 1, 1, 3]
  expect find_hosts(["Lid open", "Door open"]) == [0, 1]
  expect find_hosts(["", "é", "café"]) == [2, 2, 2]
  expect find_hosts([]) == []
}

test "the hosts are exactly the texts that end no other, once each" (words: List<Word>) {
  texts = words.map(word => spelled(word))
  needed = texts.filter(text => not texts.any(other => other != text and other.ends_with(text)))
  hosts = Set.of(find_hosts(texts.map(text => text[..])))
  expect hosts.keys().map(at => copy texts[at]).sorted() == Set.of(needed).keys().sorted()
}
