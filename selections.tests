import ./scene { Thing }

fn readings(text: Str) -> List<Text> {
  scene = Scene.new([
    Thing {
      id: "a",
      names: ["box", "cup", "plate", "jack in the box"],
      adjectives: ["red", "big"],
    },
    Thing { id: "b", names: ["orange"], adjectives: ["blue", "orange"] },
  ])

  said = words.split(text)
  var reader = Reader(said, scene, max_readings: 20)
  reader.selections(0, said.size, :alone).map(selection => selection.paraphrase())
}

test "a place can describe any phrase before it" {
  expect readings("the key in the box next to the lamp")
    == ["the key (in the box (next to the lamp))", "the key (in the box) (next to the lamp)"]
}

test "a name can look like a place" {
  expect readings("jack in the box") == ["jack in the box", "jack (in the box)"]
}

test "a place may begin with a link" {
  expect readings("the key that is on top of it") == ["the key (that is on top of it)"]
  expect readings("the key which is in it") == ["the key (which is in it)"]
}

test "lists and exceptions are read with their commas and opening words" {
  expect readings("the key, a cup, and it") == ["the key and a cup and it"]
  expect readings("all, but not the key and the cup,") == ["all except the key and the cup"]
  expect readings("all except for the key") == ["all except the key"]
}

test "broken phrases have no reading" {
  expect readings(
    each(
      "",
      ",",
      "the key and",
      "the key in",
      "all except",
      "except the key",
      "all but a key but a cup",
    )
  ).is_empty()
}

test "a long row of places is given up on" {
  expect readings("a key" + " on a cup".repeat(4)).size == 14
  expect readings("a key" + " on a cup".repeat(5)) fails :too_many_readings(20)
}
