import ./house { fixture, house }
import ./stage { summary }

const rest = "door#kitchen door#hall door#garage red_box blue_box key"
const but_two_rooms = "everything except the lights in the kitchen and the hall"

test "what fits as a place in an exception isn't read as a thing too" {
  expect house.reply("turn off {but_two_rooms}") == "off fan#kitchen light#bedroom skipping {rest}"
  expect house.reply(
    "turn off everything except the lights in the kitchen, the garage and the hall"
  ) == "off fan#kitchen light#bedroom skipping {rest}"
  expect house.reply("turn off everything except the lights in the kitchen, the hall and the fan")
    == "off light#bedroom skipping {rest}"
}

test "what fits as a place in an exception is read as a thing too, if such a thing suits" {
  expect house.reply("take {but_two_rooms}").starts_with("Do you mean")
  expect house.with_traits("hall", ["switchable"]).reply("turn off {but_two_rooms}")
    == "Do you mean 1) turn off everything except the lights (in the kitchen and in the hall) or "
      + "2) turn off everything except the lights (in the kitchen) and the hall?"
}

test "what doesn't fit as a place is still a thing" {
  expect house.reply("turn off everything except the lights in the kitchen and the garage")
    == "off fan#kitchen light#hall light#bedroom skipping {rest}"
}

test "a place isn't read as a thing for want of anything else to act on" {
  expect house.reply("lock everything except the doors in the kitchen and the garage")
    .starts_with("not lockable: light#kitchen fan#kitchen light#hall door#hall light#bedroom")
  lights = ["kitchen", "hall"].map(id => fixture("light", id, ["switchable"]))
  stage = house.with_only(house.things[..4] + lights)
  expect stage.reply("turn off {but_two_rooms}") == `That leaves nothing for "everything".`
}

test "a thing that suits isn't lost in the middle of a list of places" {
  command = "turn off everything except the lights in the kitchen, the fan and the hall"
  expect house.reply(command).starts_with("Do you mean")
  expect house.reply("{command} / 2") == "off light#hall light#bedroom skipping {rest}"
}

test "a place isn't read as a thing too in a late exception, an unfinished command or a source" {
  exception = "except the lights in the kitchen and the hall"
  script = each(
    "plug everything into the key {exception}",
    "plug everything / into the key {exception}",
    "plug everything {exception} / the key",
  )
  expect house.reply(script)
    == "plug fan#kitchen light#bedroom -> key skipping {rest.trim_suffix(" key")}"
  expect house.reply("turn off everything except the fan from the kitchen and the hall")
    == "off light#kitchen light#hall skipping door#kitchen door#hall"
}

test "a reading gives way by the traits at the time of an answer, unless I chose it" {
  before = house.with_traits("hall", ["switchable"]).scene()
  var parser = house.parser()
  expect parser.hear("plug {but_two_rooms} into the box", before) is :question(_)
  expect summary(parser.hear("red", house.scene()))
    .starts_with("plug fan#kitchen light#bedroom -> red_box")

  _ = parser.hear("turn off {but_two_rooms}", before)
  expect summary(parser.hear("2", house.scene()))
    == "off fan#kitchen light#hall light#bedroom skipping {rest}"
}
