import ./stage { Stage }
import ./things { placed, thing }
import ./workshop { workshop }

const pantry = workshop.with_only([
  thing("table"),
  placed("red_cup", :on, "table"),
  thing("blue_cup"),
  thing("big_green_cup"),
  placed("red_plate", :on, "table"),
  thing("blue_plate"),
  placed("black_white_cat", :on, "table"),
  thing("black_cat"),
  thing("white_cat"),
])

fn stage_of(ids: [Str]) -> Stage { workshop.with_only(ids.map(id => thing(id))) }

test "adjectives can share a noun" {
  expect pantry.reply("take the red and blue cups") == "get red_cup blue_cup"
  expect pantry.reply("take the red and the blue cup") == "get red_cup blue_cup"
  expect pantry.reply("take all red, green, and blue cups") == "get red_cup big_green_cup blue_cup"
  expect pantry.reply("take the cups except the red and blue ones") == "get big_green_cup"
  expect pantry.reply("take a cup / the red and blue ones") == "get red_cup blue_cup"
}

test "a name of several words is shared whole" {
  ids = ["red_coffee table", "blue_coffee table", "red_table", "red_chair", "blue_chair"]
  both = "get red_coffee table blue_coffee table"
  expect stage_of(ids).reply("take the red and blue coffee tables") == both
  expect stage_of(ids).reply("take the red coffee table and the blue one") == both
  expect stage_of(ids).reply("take everything except the red and blue coffee tables")
    == "get red_table red_chair blue_chair"
  expect stage_of(ids).reply("take the red coffee tables and chairs / 2")
    == "get red_coffee table red_chair"
}

test "the adjectives before a shared noun may be shared with it" {
  ids = ["small_red_box", "big_red_box", "small_blue_box"]
  expect stage_of(ids).reply("take the small and big red boxes")
    == "Do you mean 1) take the small boxes and big red boxes or "
      + "2) take the small red boxes and big red boxes?"
}

test "adjectives can describe the same thing" {
  expect pantry.reply("take the big, green cup") == "get big_green_cup"
  expect pantry.reply("take the black and white cat") == "get black_white_cat"
  expect pantry.reply("take the black and white cats")
    == "Do you mean 1) take the black and white cats or 2) take the black cats and white cats?"
  command =
    each("take the big, red cups", "take the red and blue cup", "take two red and blue cups")
  expect pantry.reply(command).starts_with("Nothing here fits")
}

test "a word that's an adjective and a name is read both ways" {
  fruit = [thing("orange"), thing("red_box"), thing("orange_pen")]
  expect workshop.with_only(fruit).reply("take the orange and red boxes") == "get orange red_box"
  expect workshop.with_only(fruit).reply("take the orange and pen") == "get orange orange_pen"
  expect workshop.with_only(fruit + [thing("orange_box")]).reply("take the orange and red boxes")
    == "Do you mean 1) take the orange boxes and red boxes or 2) take the orange and red boxes?"
}

test "\"one\" stands for the noun before it" {
  expect pantry.reply("take the blue cups and the red ones") == "get blue_cup red_cup"
  expect pantry.reply("take the red ones") == "get red_cup red_plate"
  expect pantry.reply("take the ones") == "I don't understand that."
}

test "an adjective or a place may cover a whole list" {
  expect pantry.reply("take the red cups and plates")
    == "Do you mean 1) take the red cups and plates or 2) take the red cups and red plates?"
  expect pantry.reply("take the green cups and plates") == "get big_green_cup red_plate blue_plate"
  expect pantry.reply("take the cups and plates on the table / 2") == "get red_cup red_plate"
  expect pantry.reply("take the red cup and the plate on the table") == "get red_cup red_plate"
  expect pantry.reply("take the red things / drop those cups and plates / 2")
    == "drop red_cup red_plate"
}

test "a place or an adjective may cover just part of a list" {
  expect pantry.reply(
    "take the black white cat, the green cup and the cups and plates on the table / 2"
  ) == "get black_white_cat big_green_cup red_cup red_plate"
  expect pantry.reply("take the blue cups, plates and cats / 2")
    == "get blue_cup blue_plate black_white_cat black_cat white_cat"
}

test "the words that open a list may be meant for items that have adjectives of their own" {
  ids = ["small_red_box", "small_blue_box", "big_blue_box"]
  expect stage_of(ids).reply("take the small red and blue boxes")
    == "Do you mean 1) take the small red boxes and blue boxes or "
      + "2) take the small red boxes and small blue boxes?"
  noun = each("boxes", "ones", "things")
  expect stage_of(ids).reply("take the small boxes / drop those red and blue {noun} / 2")
    == "drop small_red_box small_blue_box"
}

test "an option says \"anywhere\" of an item that another gives a shared place" {
  command = "take the cups and plates on the table"
  expect pantry.reply(command)
    == "Do you mean 1) take the cups (anywhere) and plates (on the table) or "
      + "2) take the cups (on the table) and plates (on the table)?"
  expect pantry.reply("{command} / 1") == "get red_cup blue_cup big_green_cup red_plate"
  expect pantry.reply("{command} / 2") == "get red_cup red_plate"
}

test "an option says \"anywhere\" in a list of places, and where a place may be a destination" {
  things = [
    thing("table"),
    placed("box", :on, "table"),
    thing("box#2"),
    placed("bag", :on, "table"),
    placed("key", :inside, "box"),
    placed("key#2", :inside, "box#2"),
    placed("key#3", :inside, "bag"),
  ]
  expect workshop.with_only(things)
    .reply("take the keys in the boxes and bags on the table")
    .contains("take the keys (in the boxes (anywhere) and in bags (on the table))")
  expect pantry.reply("drop the cups and plates on the table")
    .ends_with("3) drop the cups (anywhere) and plates (anywhere) on the table?")
}

test "an option doesn't say \"anywhere\" of an item that no reading gives a shared place" {
  expect pantry.reply("take the blue cup and the cups and plates on the table")
    .starts_with("Do you mean 1) take the blue cup and the cups (anywhere) and plates (on")

  // "The cups" and "the blue plate" each begin at the second word of their utterance.
  expect pantry.reply("move the cups and plates on the table / to the blue plate")
    .contains("the cups (anywhere) and plates (on the table) to the blue plate or")
}

test "an option shows each reading that it stands for" {
  expect pantry.reply("take a cat, the cups and plates on the table")
    == "Do you mean 1) take a cat (anywhere) and the cups (anywhere) and plates (on the table) / "
      + "take a cat (anywhere) and the cups (on the table) and plates (on the table) or "
      + "2) take a cat (on the table) and the cups (on the table) and plates (on the table)?"
}

test "a count may be meant for the next item too" {
  expect pantry.reply("take three cups and plates")
    == "get red_cup blue_cup big_green_cup red_plate blue_plate"
  expect pantry.reply("take two plates and cups")
    == "Do you mean 1) take two plates and cups or 2) take two plates and 2 cups?"
}

test "a count can't cover a whole list" {
  expect pantry.reply("take one of the cups and plates") == "I don't understand that."
}

test "a source after an exception says where everything comes from" {
  expect pantry.reply("take everything except the cat from the table") == "get red_cup red_plate"
  expect pantry.reply("take the cups except the one from the table") == "get blue_cup big_green_cup"
}
