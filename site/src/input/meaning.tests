expect likely_ending("Closed - Not Converted") == :lost
expect likely_ending("Wondering") is none
expect likely_ending("Not Won") == :lost
expect likely_ending("Not yet converted") is none

test "a status never means what its name denies" {
  (word, ending) = each(
    ("Won", Ending.won),
    ("converted", Ending.won),
    ("Lost", Ending.lost),
    ("junk", Ending.lost),
  )
  (start, gap) = (each("", "Closed - ", "No demo - "), each(" ", "-", "_"))
  expect likely_ending("{start}{word}") == ending
  expect likely_ending("{start}{each("Not", "never", "Non")}{gap}{word}") != ending
  expect likely_ending("{start}Not{gap}yet{gap}{word}") is none
}

const punctuation = `!"#$%&()*+,-./:;<=>?@[\]^_{|}~` + "`–—…·•«»“”¿→（）、"

test "any punctuation but an apostrophe separates words as a space does" {
  names = [
    "Closed Won", " Won ", "Closed Lost again", "Closed Not Won ", "Not yet converted",
    "Never junk", "Wonder ful",
  ]
  for mark in punctuation.chars {
    for name in names {
      expect likely_ending(name.replace(" ", "{mark}")) == likely_ending(name)
      expect likely_ending(name.replace(" ", " {mark}")) == likely_ending(name)
    }
  }
}

test "an apostrophe is part of its word, however it's typed" {
  apostrophe = each("'", "’", "‘", "´")
  expect likely_ending("Won{apostrophe}t buy") is none
  expect likely_ending("Won{apostrophe}t buy (lost)") == :lost
}
