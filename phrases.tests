import ./scene { Thing }

fn readings_text(text: Str, setting: Setting) -> Text {
  scene = Scene.new([
    Thing { id: "a", names: ["box", "jack in the box"], adjectives: ["red"] },
    Thing { id: "b", names: ["one ring", "room 101"] },
  ])

  readings = read_simple(words.split(text), 0, setting, scene).map(phrase => {
    pronoun = if phrase.is_pronoun { " pronoun" } else { "" }
    "{phrase.quantity}{pronoun} {phrase.head} [{phrase.description.join(" ")}]"
  })

  readings.join(" or ")
}

fn alone(text: Str) -> Text { readings_text(text, :alone) }

test alone {
  "box"                    => "one name [box]"
  "a red box"              => "one name [red box]"
  "any box"                => "one name [box]"
  "any of the boxes"       => "one name [boxes]"
  "one of the red boxes"   => "one name [red boxes]"
  "the red boxes"          => "all name [red boxes]"
  "every box"              => "all name [box]"
  "all of the boxes"       => "all name [boxes]"
  "both boxes"             => "exactly(2) name [boxes]"
  "the two boxes"          => "exactly(2) name [boxes]"
  "all 3 boxes"            => "exactly(3) name [boxes]"
  "two of the three boxes" => "exactly(2) name [boxes]"
  "twenty one boxes"       => "exactly(21) name [boxes]"
  "the red one"            => "one one [red]"
  "the one"                => "one one []"
  "the red ones"           => "all one [red]"
  "every red thing"        => "all thing [red]"
  "everything"             => "all thing []"
  "all"                    => "all thing []"
  "it"                     => "one pronoun thing []"
  "that one"               => "one pronoun thing []"
  "them"                   => "all pronoun thing []"
  "two of them"            => "exactly(2) pronoun thing []"
  "both"                   => "exactly(2) pronoun thing []"
  "those"                  => "all pronoun thing []"
  "those red boxes"        => "all pronoun name [red boxes]"
  "the jack in the box"    => "one name [jack in the box]"
  "room 101"               => "one name [room 101]"
  "the one ring"           => "one name [one ring] or one name [ring]"
  "the box in the box"     => ""
  "the box except"         => ""
  "a two boxes"            => ""
  "all of"                 => ""
  "the"                    => ""
  ""                       => ""
}

test "a phrase that picks among others needs no noun" {
  expect readings_text("the red", :among_others) == "one unsaid [red]"
  expect readings_text("two", :among_others) == "exactly(2) thing []"
}

test "the longest preposition is read" {
  expect read_preposition(words.split("in front of it"))
    == Preposition { relations: [:in_front], word_count: 3 }
  expect read_preposition(words.split("that is in it"))
    == Preposition { relations: [:inside], word_count: 3 }
  expect read_preposition(words.split("that is red")) is none
}
