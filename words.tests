fn spaced(text: Str) -> Text { split(text).join("/") }

test spaced {
  "  Take the LAMP! "      => "take/the/lamp"
  "red,green , and blue"   => "red/,/green/,/and/blue"
  "open “notes.txt”."      => "open/notes.txt"
  "Ann’s c++ .env"         => "ann's/c++/.env"
  "CAFE\u{301}\u{a0}table" => "café/table"
  "... ?"                  => ""
}

fn value_of(text: Str) -> Int? { leading_number(split(text))?.value }

test value_of {
  "one box"              => 1
  "nineteen"             => 19
  "twenty boxes"         => 20
  "twenty one boxes"     => 21
  "ninety-nine"          => 99
  "twenty ten"           => 20
  "250"                  => 250
  "0"                    => none
  "-2"                   => none
  "99999999999999999999" => none
  "box"                  => none
  ""                     => none
}

test "a number is read back, however it's written and whatever follows it" (value: u32) {
  written = each("{value}", Int(value).with_commas())
  after = each("", " coins", ".", ", 200", ",2")
  if value > 0 { expect value_of(written + after) == Int(value) }
}

fn plurals_text(name: Str) -> Text { plurals(split(name)).map(term => term.join(" ")).join("/") }

test plurals_text {
  "lamp"         => "lamps"
  "box"          => "boxes"
  "key"          => "keys"
  "battery"      => "batteries"
  "bookshelf"    => "bookshelfs/bookshelves"
  "knife"        => "knifes/knives"
  "coffee table" => "coffee tables"
  "cup of tea"   => "cups of tea"
}

// Nouns that look irregular, with their real plurals.
const dictionary: List<Term> = terms(
  "safe safes|save saves|cafe cafes|cave caves|serf serfs|serve serves|fife fifes|five fives|"
    + "proof proofs|belief beliefs|believe believes|relief reliefs|relieve relieves|chief chiefs|"
    + "leaf leaves|loaf loaves|thief thieves|scarf scarves|dwarf dwarves|hoof hooves|staff staves|"
    + "calf calves|elf elves|wolf wolves|wife wives|penknife penknives|life lives|hero heroes"
)

test "a noun has its real plural, and no other noun's" {
  noun = dictionary[each(0..dictionary.size)]
  owners = dictionary.filter(other => plurals([other[0]]).has([noun[1]]))
  expect owners == [noun]
}

test "the longest expression is the one that's found" {
  expressions = terms("on|on top of")
  expect leading(split("on top of it"), expressions) == 3
  expect leading(split("on top shelf"), expressions) == 1
  expect leading(split("under it"), expressions) is none
}
