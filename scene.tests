fn is_called(text: Str) -> Bool {
  scene = Scene.new([
    Thing {
      id: "a",
      names: ["Box", "tea chest"],
      adjectives: ["small", "dark red"],
      plurals: ["boxen"],
    },
  ])

  scene.entries.all((_, entry) => entry.is_called(words.split(text)))
}

test is_called {
  "box"                       => true
  "boxes"                     => true
  "boxen"                     => true
  "dark red small tea chests" => true
  "small dark red box"        => true
  "red box"                   => false
  "dark small red box"        => false
  "small blue box"            => false
  "box small"                 => false
  "chest"                     => false
  "small"                     => false
  ""                          => false
}

test "a noun is plural only if nothing present has it as a singular" {
  scene = Scene.new([
    Thing { id: "a", names: ["cup of tea", "tea"] },
    Thing { id: "b", names: ["glass"] },
    Thing { id: "c", names: ["glasses"] },
  ])

  expect scene.ends_in_plural(words.split("hot cups of tea"))
  expect not scene.ends_in_plural(words.split("hot tea"))
  expect not scene.ends_in_plural(words.split("glasses"))
  expect not scene.ends_in_plural(words.split("unicorns"))
}

test "a thing that couldn't be told apart or spoken of is refused" {
  lamp = Thing { id: "a", names: ["lamp"] }
  expect Scene.new([lamp, lamp]) fails :duplicate_id("a")
  expect Scene.new([Thing { id: "a", names: [] }]) fails :no_name("a")
  expect Scene.new([Thing { ..lamp, names: ["lamp", " "] }]) fails :blank_word("a")
  expect Scene.new([Thing { ..lamp, adjectives: ["?"] }]) fails :blank_word("a")
}

test "a blank trait is refused" {
  lamp = Thing { id: "a", names: ["lamp"], traits: ["switchable", "?"] }
  expect Scene.new([lamp]) succeeds
  expect Scene.new([
    Thing { ..lamp, traits: ["switchable", each("", " ", "\u{a0}")] },
  ]) fails :blank_trait("a")
}
