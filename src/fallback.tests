import ./samples { four_languages }

test "a gap is filled from the nearest fallback that has the message" {
  expect fill(four_languages(), ["January", "Januar", none, none])
    == ["January", "Januar", "January", "Januar"]
  expect fill(four_languages(), ["Stop", none, "Arrêt", none]) == ["Stop", "Stop", "Arrêt", "Stop"]
}

test "a translation is used even if it's empty" {
  expect fill(four_languages(), ["the", "", none, none]) == ["the", "", "the", ""]
}

test "a language doesn't take a text from one that falls back to it" {
  expect fill(four_languages(), ["January", none, none, "Jänner"])
    == ["January", "January", "January", "Jänner"]
}
