// Answers in several parts, such as "3, the green one".
import random { Rng }
import ./store { store }
import ./things { placed, scene_of, thing }
import ./visible { Parser, Scene }
import ./workshop { workshop }

test "a number that's one part of an answer is an option's" {
  answer = each("3, the green one", "the green one, 3", "three, the green one", "the 3")
  expect store.reply("burn the box / {answer}") == "burn green_box"
  expect store.reply("open the box / {answer}") == "open green_box"
  expect store.reply("burn the box / 3 and the red one") == "burn green_box red_box"
  expect store.reply("burn the cup / 2, blue") == "burn blue_cup"
}

test "an answer's number is a count if its part has other words" {
  answer = each("all 3", "all three", "the 3 boxes", "the three")
  expect store.reply("burn the box / {answer}") == "burn red_box blue_box green_box"
  expect store.reply("burn two boxes / two but not the red one") == "burn blue_box green_box"
}

test "a number is an option's before an exception, in one, and after a repeated preposition" {
  expect store.reply("burn the box / 1 and 3 but not the blue one") == "burn red_box green_box"
  expect store.reply("burn the box / all but the red one and 2") == "burn green_box"
  expect store.reply("take the key / put it in the box / in 3") == "put_in key -> green_box"
}

test "a number that's no option's doesn't answer" {
  expect store.reply("burn the box / {each("4, the green one", "the 4", "0 and red")}")
    == "That doesn't answer the question."
}

test "after \"not …\" and a comma, one more part chooses among what's left" {
  answer =
    each("not the red one, the blue one", "not red, blue", "not the red one, the one on the table")
  expect store.reply("burn the box / {answer}") == "burn blue_box"
}

test "after \"not …\" and a comma, several parts don't answer, and the question stays open" {
  script = "burn the box / not the red one, the blue one{each(" and", ",")} the green one"
  expect store.reply(script) == "That doesn't answer the question."
  expect store.reply("{script} / 2") == "burn blue_box"
}

test "after \"not …\" and a comma, options keep their numbers and any short answer may choose" {
  start = "burn the box / not the red one,"
  expect store.reply("{start} {each("2", "any", "on the table", "not the green one")}")
    == "burn blue_box"
  expect store.reply("{start} {each("both", "all")}") == "burn blue_box green_box"
  expect store.reply("{start} {each("1", "red", "the lamp")}")
    == "That doesn't answer the question."
  expect store.reply("{start} the box")
    == `Which do you mean by "the box": 1) the blue box or 2) the green box?`
  expect store.reply("burn two boxes / not the red one, the blue one") == "Please choose 2."
}

test "a comma between the adjectives of one option doesn't part them" {
  things = ["big_red_box", "small_red_box", "big_blue_box"].map(id => thing(id))
  expect store.with_only(things).reply("burn the box / not the big, red one")
    == `Which do you mean by "the box": 1) the small red box or 2) the big blue box?`
  expect store.with_only(things)
    .reply("burn the box / not the blue one, the big, red one")
    .contains("big red box")
  expect store.with_only(things).reply("burn the box / not big, red") == "burn small_red_box"
}

test "all that follows \"not\" rules options out, if there's no comma" {
  expect store.reply("burn the box / not the red one")
    == `Which do you mean by "the box": 1) the blue box or 2) the green box?`
  expect store.reply("burn the box / not the red one and the blue one") == "burn green_box"
}

test "the part after \"not …\" and a comma may be a number, or rule out another option" {
  expect store.reply("burn the box / {each("not 1, 3", "not red, not blue")}") == "burn green_box"
}

test "\"not 1\" alone doesn't answer, and the question stays open" {
  expect store.reply("burn the box / not 1") == "That doesn't answer the question."
  expect store.reply("burn the box / not 1 / 2") == "burn blue_box"
}

const colors: List<Text> = ["red", "blue", "green", "white", "black"]
const numbers: List<Text> = ["one", "two", "three", "four", "five"]

// Boxes that each have their own color, and are on a shelf of that color.
fn boxes(count: Int) -> Scene {
  shelves = colors.map(color => thing("{color}_shelf"))
  scene_of(shelves + colors[..count].map(color => placed("{color}_box", :on, "{color}_shelf")))
}

// One of the ways to name the box that's at this position, as one part of an answer.
fn naming(at: Int, edit rng: Rng) -> Text {
  (digits, color) = ("{at + 1}", colors[at])
  ways: List<Text> = [
    digits,
    "the {digits}",
    "number {digits}",
    numbers[at],
    color,
    "the {color} one",
    "the {color} box",
    "the one on the {color} shelf",
  ]

  ways[rng.below(ways.size)]
}

fn naming_each(positions: [Int], separators: [Text], edit rng: Rng) -> Text {
  var text = ""
  for at in positions {
    if not text.is_empty() { text.add(separators[rng.below(separators.size)]) }
    text.add(naming(at, edit rng))
  }

  text
}

// A parser that has asked which box, perhaps after an action on all of them.
fn asking(scene: Scene, edit rng: Rng) -> Parser<Text> {
  var parser = workshop.parser()
  if rng.below(2) == 0 { _ = parser.hear("take the boxes", scene) }
  _ = parser.hear("take the box", scene)
  parser
}

// Returns the colors of the boxes that the answer leads to an action on, in their order.
fn chosen(edit parser: Parser<Text>, answer: Str, scene: Scene) -> List<Text> {
  :action(action) = parser.hear(answer, scene) else return []
  colors.filter(color => action.things.has("{color}_box"))
}

test "an answer chooses just the options that its parts name" (seed: u32) {
  var rng = random.new(seed)
  for _ in 0..10 {
    count = 2 + rng.below(4)
    scene = boxes(count)
    named = List.filled_by(1 + rng.below(3), _ => rng.below(count))
    answer = naming_each(named, [", ", " and ", ", and "], edit rng)
    var parser = asking(scene, edit rng)
    expect (answer, chosen(edit parser, answer, scene))
      == (answer, Set.of(named.sorted()).map(at => colors[at]))
  }
}

test "an answer that rules options out first chooses the one that it goes on to name" (seed: u32) {
  var rng = random.new(seed)
  for _ in 0..10 {
    count = 2 + rng.below(4)
    scene = boxes(count)
    refused = List.filled_by(1 + rng.below(2), _ => rng.below(count))
    named = List.filled_by(1 + rng.below(2), _ => rng.below(count))
    answer = "not {naming_each(refused, [" and "], edit rng)}, {naming_each(named, [", ", " and "], edit rng)}"
    var parser = asking(scene, edit rng)
    question = parser.question()
    if named.size == 1 and not refused.has(named[0]) {
      expect (answer, chosen(edit parser, answer, scene)) == (answer, [colors[named[0]]])
    } else {
      expect parser.hear(answer, scene) is :problem(_) and parser.question() == question
    }
  }
}
