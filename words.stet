// Splits text into words, and knows English numbers and plurals.
import unicode

// A name or an adjective, which may be several words long.
pub type Term = List<Text>

// Returns the words in a form that ignores case. A comma is a word of its own, except in a number.
// Quotes and sentence punctuation are dropped only at a word's edge, so "notes.txt" and "c++" stay
// whole.
pub fn split(text: Str) -> List<Text> {
  var words = List<Text>()
  spaced = with_spaced_commas(unicode.name_key(text).replace("’", "'"))
  for chunk in unicode.words(spaced) {
    (_, unquoted) = unicode.split_prefix_where(chunk, is_quote)
    (word, _) = unicode.split_suffix_where(unquoted, c => is_quote(c) or is_stop(c))
    if not word.is_empty() { words.push(word) }
  }

  words
}

pub fn is_blank(text: Text) -> Bool { unicode.trim(text).is_empty() }

// The comma of "1,200" is dropped instead.
fn with_spaced_commas(text: Str) -> Text {
  parts = text.split(',').list()
  var spaced = ""
  for at, part in parts {
    if at > 0 and not is_within_number(parts[at - 1], part) { spaced.add(" , ") }
    spaced.add(part)
  }

  spaced
}

fn is_within_number(before: Str, after: Str) -> Bool {
  digit_count = after.bytes.find_where(byte => not byte.is_digit()) else after.size
  digit_count == 3 and before.bytes.last() is some(last) and last.is_digit()
}

fn is_quote(c: Char) -> Bool { c is '"' | '\'' | '“' | '”' | '‘' }
fn is_stop(c: Char) -> Bool { c is '.' | '!' | '?' | ';' | ':' }

// Returns the length of the longest of the expressions that the words begin with.
pub fn leading(words: [Text], expressions: [Term]) -> Int? {
  var longest: Int? = none
  for expression in expressions {
    if words.starts_with(expression) { longest = max(longest else 0, expression.size) }
  }

  longest
}

// Splits a list such as "next to|near" into its terms.
pub fn terms(list: Str) -> List<Term> {
  list.split('|').map(term => term.words().map(word => copy word))
}

const small_numbers: List<Text> = [
  "one", "two", "three", "four", "five", "six", "seven", "eight", "nine", "ten", "eleven", "twelve",
  "thirteen", "fourteen", "fifteen", "sixteen", "seventeen", "eighteen", "nineteen",
]

const tens: List<Text> = [
  "twenty", "thirty", "forty", "fifty", "sixty", "seventy", "eighty", "ninety",
]

pub data Number { value: Int, word_count: Int }

// Reads the positive number that the words begin with: digits, or English up to ninety-nine.
pub fn leading_number(words: [Text]) -> Number? {
  first = try words.first()
  if words.get(1) is some(second) and compound_number(first, second) is some(value) {
    return Number { value, word_count: 2 }
  }

  Number { value: try number(first), word_count: 1 }
}

pub fn number(word: Str) -> Int? {
  if is_digits(word) {
    value = try word.to_int()
    return if value > 0 { value } else { none }
  }

  if small_numbers.find_where(name => name == word) is some(at) { return at + 1 }
  if tens.find_where(name => name == word) is some(at) { return 20 + 10 * at }
  (ten, unit) = word.cut('-')
  compound_number(ten, try unit)
}

const ordinals: List<Text> = [
  "first", "second", "third", "fourth", "fifth", "sixth", "seventh", "eighth", "ninth", "tenth",
]

// Reads "third" or "23rd".
pub fn ordinal(word: Str) -> Int? {
  if ordinals.find_where(name => name == word) is some(at) { return at + 1 }
  ending = try ["st", "nd", "rd", "th"].first_where(ending => word.ends_with(ending))
  digits = word.trim_suffix(ending)
  if is_digits(digits) { number(digits) } else { none }
}

pub fn is_digits(word: Str) -> Bool { word.bytes.all(byte => byte.is_digit()) }

fn compound_number(ten: Str, unit: Str) -> Int? {
  ten_at = try tens.find_where(name => name == ten)
  unit_at = try small_numbers[..9].find_where(name => name == unit)
  20 + 10 * ten_at + unit_at + 1
}

// Returns the plurals that a name may have. In "cup of tea", it's the cup that changes.
pub fn plurals(name: Term) -> List<Term> {
  require not name.is_empty()

  head = if name.find("of") is some(at) and at > 0 { at - 1 } else { name.size - 1 }
  plurals_of_word(name[head]).map(plural => {
    var term = copy name
    term[head] = plural
    term
  })
}

const irregular_endings: List<(Text, Text)> = [
  ("lf", "lves"),
  ("af", "aves"),
  ("arf", "arves"),
  ("hoof", "hooves"),
  ("thief", "thieves"),
  ("staff", "staves"),
  ("knife", "knives"),
  ("life", "lives"),
  ("wife", "wives"),
  ("o", "oes"),
  ("man", "men"),
  ("child", "children"),
  ("person", "people"),
  ("mouse", "mice"),
  ("foot", "feet"),
  ("tooth", "teeth"),
  ("goose", "geese"),
]

// Spelling doesn't say whether an ending is irregular ("heroes", but "pianos"), so both forms
// count.
fn plurals_of_word(word: Str) -> List<Text> {
  var forms: List<Text> = [regular_plural(word)]
  for (singular, plural) in irregular_endings {
    if word.strip_suffix(singular) is some(stem) { forms.push("{stem}{plural}") }
  }

  forms
}

fn regular_plural(word: Str) -> Text {
  if ["s", "x", "z", "ch", "sh"].any(ending => word.ends_with(ending)) { return "{word}es" }
  has_vowel = ["ay", "ey", "oy", "uy"].any(ending => word.ends_with(ending))
  if word.strip_suffix("y") is some(stem) and not has_vowel { "{stem}ies" } else { "{word}s" }
}

// Whether the word parts the items of a list.
pub fn is_separator(word: Text) -> Bool { word is "," | "and" }
