// Wordings that README.md offers in place of those that are misread.
import ./stage { Stage }
import ./store { store }
import ./things { placed, scenery, thing }

fn stage_of(ids: [Str]) -> Stage { store.with_only(ids.map(id => thing(id))) }

test "a list means what it says if each item has its own noun, adjectives and place" {
  expect store.reply("burn the cup and the key / red") == "burn red_cup key"
  expect store.reply("take the cups / burn one box from the shelf and one box from the table / red")
    == "burn green_box red_box"
  expect store.reply("open the blue box / burn the red box and everything in the red box")
    == "burn red_box key coin"
  expect store.reply("burn the red cups and red lamps") == `Nothing here fits "red lamps".`
  expect store.reply("burn the cups on the table and the boxes on the table")
    == `Nothing here fits "the cups on the table".`
  expect store.reply("burn everything on the table and everything on the lamp")
    == `Nothing here fits "everything on the lamp".`
  expect stage_of(["lamp 1", "lamp 2"]).reply("burn lamp 1 and lamp 2") == "burn lamp 1 lamp 2"
  expect stage_of(["red_cup", "blue_cup", "red_plate", "blue_plate", "white_plate"])
      .reply("burn the red and blue cups and the red and blue plates")
    == "burn red_cup blue_cup red_plate blue_plate"
}

test "an exception protects what's in a place if it names those things" {
  lights = ["kitchen", "hall"].flat_map(id => [scenery(id), placed("light#{id}", :inside, id)])
  rooms = store.with_only(lights)
  expect rooms.reply("burn everything except the things in the kitchen") == "burn light#hall"
  light = each("light", "lights")
  expect rooms.reply(
    "burn everything except the {light} in the kitchen and the {light} in the hall"
  ) == `That leaves nothing for "everything".`
  expect store.reply("burn everything except the lamp on the table and the box on the shelf")
    == "burn red_box blue_box red_cup blue_cup key coin"
}

test "\"everything\" asks whose a late exception is, where \"all\" would not" {
  expect store.reply("put everything in the box but one red box and the blue box")
    .starts_with("Do you mean 1) put everything in (the box except")
}

test "a pattern with no \"from\" of its own leaves that to say where the things are" {
  expect store.reply("take everything from the red box") == "get key coin"
}

test "the answer \"all\" means the options, whatever was last acted on" {
  expect store.reply("open the red box / burn everything except the box / all")
    == "burn lamp red_cup blue_cup key coin"
}

test "an answer that fits no option is refused if it has its noun, or no comma" {
  refusal = "That doesn't answer the question."
  expect stage_of(["big_blue_box", "small_red_box"]).reply("burn the box / the big red one")
    == refusal
  expect stage_of(["first_drawer", "third_drawer"]).reply("open the drawer / the second drawer")
    == refusal
}
