// Guesses from a status's name whether it means won or lost.
import unicode
import ../rules/history { Ending }

// Returns none for a status in which leads are probably waiting.
pub fn likely_ending(name: Str) -> Ending? {
  lower = name.lower_ascii()
  var previous = ""
  for word in unicode.split_where(lower, separates_words).flat_map(part => unicode.words(part)) {
    if ending_in(word) is some(ending) {
      if previous == "yet" { return none }
      if previous is not "not" | "never" | "non" { return ending }
      return if ending == :won { :lost } else { none }
    }

    previous = word
  }

  none
}

// An apostrophe doesn't, or "Won't buy" would be a win. Some keyboards type one as an acute accent.
fn separates_words(mark: Char) -> Bool {
  unicode.is_punctuation_or_symbol(mark) and mark is not '\'' | '’' | '‘' | '´'
}

table ending_in(word: Str) -> Ending? {
  "won" or "closedwon" or "converted" => :won
  "lost" or "closedlost" or "disqualified" or "unqualified" or "junk" => :lost
  else                                => none
}
