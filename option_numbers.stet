// Reads the numbers in an answer that stand for its question's options, such as "2" or "the last".
import ./phrases
import ./resolve { Choices, Doubt }
import ./scene { Scene }
import ./words

// Returns the options that the words choose, if they're only numbers.
pub fn read_options(said: [Text], doubt: Doubt, scene: Scene) -> Set<Text>? {
  if has_adjective(said, doubt, scene) { return none }
  positions = try read_positions(said, doubt.options.size)
  Set.of(positions.map(at => doubt.options.key_at(at)))
}

// Makes an answer that mixes numbers and words, such as "3, the green one", into one that can be
// read as phrases. Each part that's an option's number becomes a "one" for which that option has
// been chosen. An ordinal is left as a word there.
pub fn as_choices(said: [Text], doubt: Doubt, scene: Scene) -> (List<Text>, Choices) {
  var plain = List<Text>(), choices = Choices(), start = 0
  for end in 0..=said.size {
    // An exception ends the last part of a list, but "two except the red one" is a count.
    if said.get(end) is some(word)
        and not words.is_separator(word)
        and (start == 0 or words.leading(said[end..], phrases.exception_openings) is none) {
      continue
    }

    part = said[start..end]
    if (start == 0 or words.is_separator(said[start - 1]))
        and read_cardinal(part) is not none
        and read_options(part, doubt, scene) is some(ids) {
      choices[plain.size] = ids
      plain.push("one")
    } else {
      plain.extend(part)
    }

    plain.extend(said[end..].first_items(1))
    start = end + 1
  }

  (plain, choices)
}

// "The first" means the first drawer, if that's an option, wherever it is in the list.
fn has_adjective(said: [Text], doubt: Doubt, scene: Scene) -> Bool {
  said.chunks(1).any(word => {
    not words.is_digits(word[0]) and doubt.options.any(id => {
      scene.entries.get(id) is some(entry) and entry.is_described_by(word)
    })
  })
}

// Reads "2", "the last one" or "first and third" as positions that count from 0.
pub fn read_positions(said: [Text], option_count: Int) -> List<Int>? {
  var positions = List<Int>()
  for item in said.split_where(words.is_separator) {
    if item.is_empty() { continue }
    number = try read_position(item, option_count)
    if number > option_count { return none }
    positions.push(number - 1)
  }

  if positions.is_empty() { none } else { positions }
}

fn read_position(item: [Text], option_count: Int) -> Int? {
  if read_cardinal(item) is some(number) { return number }
  rest = item.strip_prefix(["the"]) else item
  ordinal = rest.strip_suffix(["one"]) else rest
  [word] = ordinal else return none
  if word == "last" { option_count } else { words.ordinal(word) }
}

// Reads "three", "number 3" or "the 3". "The one" and "the three" count things instead.
fn read_cardinal(item: [Text]) -> Int? {
  if item is ["the", word] and words.is_digits(word) { return words.number(word) }
  cardinal = item.strip_prefix(["number"]) else item.strip_prefix(["option"]) else item
  number = try words.leading_number(cardinal)
  if number.word_count == cardinal.size { number.value } else { none }
}
