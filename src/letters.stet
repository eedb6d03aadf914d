// Finds the letters that were mistaken for each other in two readings of a word.
import unicode
import ./entry { Entry, common_ends, compare }

// Enough for "rn" read as "m". Anything longer is a different word.
const max_letters = 2

// Returns the first entry's letters and then the second's, if they're all that differs.
pub fn confused(first: Entry, second: Entry) -> (Text, Text)? {
  if compare(first, second) is not :different { return none }

  (ours, theirs) = (first.key.char_list(), second.key.char_list())
  (start, end) = common_ends(ours, theirs)
  (try few_letters(ours[start..ours.size - end]), try few_letters(theirs[start..theirs.size - end]))
}

fn few_letters(chars: [Char]) -> Text? {
  if not 1 <= chars.size <= max_letters { return none }
  if not chars.all(char => unicode.is_letter(char) or unicode.is_digit(char)) { return none }
  chars.map(char => "{char}").join("")
}

expect confused(Entry("Bunce"), Entry("BNNCE")) == ("u", "n")
expect confused(Entry("Turner"), Entry("Tumer")) == ("rn", "m")
expect confused(Entry("61"), Entry("67")) == ("1", "7")
expect confused(Entry("Müller"), Entry("Möller")) == ("ü", "ö")
expect confused(Entry("Ann"), Entry(each("Ann", "Anne", "A?n", "A n", "Tom", ""))) is none
