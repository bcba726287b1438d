// Lists that follow a preposition, such as "on the table and the shelf".
import ./playroom { playroom, tidy_room }
import ./stage { summary }
import ./things { placed, scenery, thing }
import ./visible { Thing }

test "a list that may be places or things is a question" {
  command = "burn the balls on the table and the shelf"
  expect playroom.reply(command)
    == "Do you mean 1) burn the balls (on the table and on the shelf) or "
      + "2) burn the balls (on the table) and the shelf?"
  expect playroom.reply("{command} / 1") == "burn red_ball green_ball"
  expect playroom.reply("{command} / 2") == "burn red_ball shelf"
}

test "a list in an exception that may be places or things is a question" {
  command = "burn everything except the balls on the table and the shelf"
  expect playroom.reply(command)
    == "Do you mean 1) burn everything except the balls (on the table and on the shelf) or "
      + "2) burn everything except the balls (on the table) and the shelf?"
  expect playroom.reply("{command} / 1") == "burn red_box blue_box yellow_ball lamp"
  expect playroom.reply("{command} / 2") == "burn red_box blue_box green_ball yellow_ball lamp"
}

test "a list that only fits as places needs no question" {
  expect playroom.reply("burn the balls except the ones on the table and the shelf")
    == "burn yellow_ball"
}

test "a list isn't places if one of them holds no such thing" {
  expect playroom.reply("burn the balls on the table and the lamp") == "burn red_ball lamp"
}

test "what's in a place only counts if the phrase could mean it" {
  expect playroom.with_more([placed("pen", :on, "red_box")])
      .reply("burn the balls on the table and the red box")
    == "burn red_ball red_box"
  expect playroom.reply("burn the red things except the ones on the table and the shelf")
    == `None of those fits "the shelf".`
  rug = [thing("floor"), Thing { ..placed("rug", :on, "floor"), is_scenery: true }]
  expect playroom.with_more(rug).reply("burn everything on the table and the floor")
    == "burn red_ball lamp floor"
}

test "a count covers all the places together" {
  expect playroom.reply("burn two balls on the table and the shelf") == "burn red_ball green_ball"
  expect playroom.reply("burn three balls on the table and the shelf")
    == `I only see 2 for "three balls on the table and the shelf".`
  expect playroom.reply("burn one of the balls on the table and the shelf / 1 / green")
    == "burn green_ball"
}

test "a list after a singular phrase isn't places" {
  expect playroom.reply("burn {each("the", "a", "any")} ball on the table and the shelf")
    == "burn red_ball shelf"
}

test "a singular place that could be several things asks which" {
  more = [thing("low_shelf"), placed("blue_ball", :on, "low_shelf"), thing("empty_shelf")]
  command = "burn the balls except the ones on the table and the shelf"
  expect playroom.with_more(more).reply(command)
    == `Which do you mean by "the shelf": 1) the shelf or 2) the low shelf?`
  expect playroom.with_more(more).reply("{command} / low") == "burn green_ball yellow_ball"
}

const flat = playroom.with_more([
  thing("kitchen"),
  thing("hall"),
  thing("big_bedroom"),
  thing("small_bedroom"),
  placed("white_cup", :inside, "kitchen"),
  placed("black_cup", :inside, "hall"),
  placed("gray_cup", :inside, "big_bedroom"),
  placed("pink_cup", :inside, "red_box"),
  placed("plate", :inside, "small_bedroom"),
])

test "places are listed as things are" {
  expect flat.reply("burn the cups except the ones in the kitchen, hall and bedroom")
    == "burn pink_cup"
  expect flat.reply("burn the things in the big and small bedrooms") == "burn gray_cup plate"
  expect flat.reply("burn two things in the big bedroom and the small one") == "burn gray_cup plate"
}

test "a list may go on with things after its places" {
  expect playroom.reply("burn two balls on the table, the shelf and the lamp")
    == "burn red_ball green_ball lamp"
}

test "phrases that share a list of places count together" {
  expect playroom.reply("burn the red and green balls on the table and the shelf")
    == "burn red_ball green_ball"
  expect playroom.reply("burn everything except the red and green balls on the table and the shelf")
    == "burn red_box blue_box yellow_ball lamp"
}

test "a place's own phrase may have a list" {
  more = [placed("bag", :on, "table"), placed("bag#2", :on, "shelf"), placed("key", :inside, "bag")]
  command = "burn the key in the bags on the table and the shelf"
  expect playroom.with_more(more).reply("{command} / 1") == "burn key"
  expect playroom.with_more(more).reply("{command} / 2") == "burn key shelf"
}

test "a list of places may be in a destination's command, a late exception or an answer" {
  expect playroom.reply("put the balls on the table and the shelf in the blue box / 1")
    == "put_in red_ball green_ball -> blue_box"
  expect playroom.reply(
    "put the balls / in the blue box except the ones on the table and the shelf"
  ) == "put_in yellow_ball -> blue_box"
  expect playroom.reply("burn two balls / the ones on the table and the shelf")
    == "burn red_ball green_ball"
}

test "a list of places may be a source, or have a pronoun" {
  expect playroom.reply("burn everything except the balls from the table and the shelf / 1")
    == "burn lamp"
  expect playroom.reply("look at the shelf / burn two balls on the table and it")
    == "burn red_ball green_ball"
}

test "if a list doesn't fit as places, the problem is from its reading as things" {
  expect playroom.reply("burn the boxes on the table and the shelf")
    == `Nothing here fits "the boxes on the table".`
}

test "a long list of things with places of their own has few readings" {
  more = List.filled_by(12, at => [thing("n{at}_desk"), placed("n{at}_pen", :on, "n{at}_desk")])
  items = List.filled_by(12, at => "the pens on the n{at} desk")
  expect playroom.with_more(more.flat_map(pair => pair)).reply("burn {items.join(", ")}")
    == "burn {List.filled_by(12, at => "n{at}_pen").join(" ")}"
}

// Each room but the garage has a light.
const four_rooms = playroom.with_only(
  ["kitchen", "garage", "hall", "bedroom"].map(id => scenery(id))
    + ["kitchen", "hall", "bedroom"].map(id => placed("light#{id}", :inside, id))
)

const three_rooms = "in the kitchen, the garage and the hall"

test "a place between the first and the last needn't hold such a thing" {
  command = "turn off everything except the lights {three_rooms}"
  expect four_rooms.reply(command)
    == "Do you mean 1) turn off everything except the lights "
      + "(in the kitchen and in the garage and in the hall) or "
      + "2) turn off everything except the lights (in the kitchen) and the garage and the hall?"
  expect four_rooms.reply("{command} / 1") == "turn_off light#bedroom"
  expect four_rooms.reply("{command} / 2") == "turn_off light#hall light#bedroom"
  expect four_rooms.reply("turn off the lights except the lights {three_rooms}")
    == "turn_off light#bedroom"
  expect four_rooms.reply("turn off the lights {three_rooms} / 1")
    == "turn_off light#kitchen light#hall"
}

test "the first and last places of a list have to hold such a thing" {
  expect four_rooms.reply("turn off the lights in the garage, the kitchen and the hall")
    == `Nothing here fits "the lights in the garage".`
  expect four_rooms.reply("turn off the lights in the kitchen and the garage")
    == "turn_off light#kitchen garage"
  expect four_rooms.with_more([placed("car", :inside, "garage")])
      .reply("turn off the lights in two garages and the hall")
    == `I only see 1 for "two garages".`
}

test "a middle place has to be present" {
  start = "turn off the lights in the kitchen"
  expect four_rooms.reply("{start}, the attic and the hall") == `Nothing here fits "the attic".`
  expect four_rooms.reply("{start}, the two garages and the hall")
    == `I only see 1 for "the two garages".`

  var parser = playroom.parser()
  _ = parser.hear("turn off the lights {three_rooms}", four_rooms.scene())
  expect parser.hear("1", four_rooms.without("garage").scene())
    == :problem(:no_such_thing("the garage"))
}

test "a place that holds no such thing isn't asked about" {
  garages = each("the garage", "two garages")
  list = "in the kitchen, {garages} and the hall"
  doors = ["garage", "big_garage", "small_garage"].map(id => Thing {
    ..placed("door#{id}", :inside, id),
    is_scenery: true,
  })

  stage = four_rooms.with_more([thing("big_garage"), thing("small_garage")] + doors)
  expect stage.reply("turn off the lights except the ones {list}") == "turn_off light#bedroom"
  expect stage.reply("turn off {each("the lights", "everything")} {list} / 1")
    == "turn_off light#kitchen light#hall"
}

// The low shelf holds only scenery.
const study = playroom.with_only(
  ["top_shelf", "low_shelf", "desk", "table"].map(id => scenery(id)) + [
    placed("ball", :on, "top_shelf"),
    Thing { ..placed("vase", :on, "low_shelf"), is_scenery: true },
    placed("key", :on, "desk"),
    placed("cup", :on, "table"),
  ]
)

test "the first and last places are asked about as in a list of two, even for scenery" {
  list = each(
    "the shelf and the table",
    "the shelf, the desk and the table",
    "the table and the shelf",
    "the table, the desk and the shelf",
  )
  expect study.reply("take everything on {list}")
    == `Which do you mean by "the shelf": 1) the top shelf or 2) the low shelf?`
}

test "scenery is no reason to ask about a middle place, but can be excepted" {
  command = "take everything on the desk, the shelf and the table"
  expect study.reply("{command} / 1") == "get ball key cup"
  expect study.reply("{command} except the vase / 1") == "get ball key cup"
}

test "the places of a list are asked about in their order" {
  stage = study.with_more([thing("old_desk"), placed("pen", :on, "old_desk")])
  command = "take everything on the shelf, the desk and the table"
  expect stage.reply("{command} / top").starts_with(`Which do you mean by "the desk"`)
  expect stage.reply("{command} / top / old / 1") == "get ball cup pen"
}

test "an empty place covers what has come into it by the time of the answer" {
  var parser = playroom.parser()
  _ = parser.hear("turn off everything except the lights {three_rooms}", four_rooms.scene())
  expect summary(
    parser.hear("1", four_rooms.with_more([placed("light", :inside, "garage")]).scene())
  ) == "turn_off light#bedroom"
}

test "the list after a source may be places, though the exception is singular" {
  command = "take everything except the lamp from the table and the shelf"
  expect tidy_room.reply(command)
    == "Do you mean 1) take everything (from the table and from the shelf) except the lamp or "
      + "2) take everything except the lamp (from the table) and the shelf?"
  expect tidy_room.reply("{command} / 1") == "get red_ball green_ball yellow_ball"
  expect tidy_room.reply("{command} / 2") == "get red_box blue_box red_ball green_ball yellow_ball"
  expect tidy_room.reply("take the balls except the red one from the table and the shelf")
    == "get green_ball yellow_ball"
  expect tidy_room.reply(
    "pick the balls up except the red one from the table, the blue box and the shelf"
  ) == "get green_ball yellow_ball"
}

test "a \"from\" that only describes a singular phrase has no list" {
  expect tidy_room.reply("take the balls except the one from the shelf and the table")
    == `None of those fits "the table".`
  expect tidy_room.reply("take the lamp from the table and the shelf") == "get lamp shelf"
  expect tidy_room.reply("take everything except the lamp on the table and the shelf")
    == "get red_box blue_box red_ball green_ball yellow_ball"
}
