import ./house { house, house_with, new_parser, reply }
import ./storeroom { scene_of }

const switchable = "light#kitchen fan#kitchen light#hall light#bedroom"
const doors = "door#kitchen door#hall door#garage"

test "a plural skips what doesn't suit, and lists it" {
  expect reply("turn off everything") == "off {switchable} skipping {doors} red_box blue_box key"
  expect reply("turn off everything in the kitchen")
    == "off light#kitchen fan#kitchen skipping door#kitchen"
  expect reply(each("lock the doors", "lock every door", "take the doors / lock them"))
    == "lock door#kitchen door#garage skipping door#hall"
}

test "what's excepted, or is the target, isn't listed" {
  expect reply("turn off everything except the key")
    == "off {switchable} skipping {doors} red_box blue_box"
  expect reply("plug everything into the red box except the doors")
    == "plug {switchable} -> red_box skipping blue_box key"
}

test "a later pronoun doesn't mean what was skipped" {
  expect reply("lock the doors / take them") == "take door#kitchen door#garage"
}

test "traits are matched exactly, any one will do, and nobody can say them" {
  command = "unlock the door in the garage with the key"
  expect reply(command, house_with("key", ["old", "magic"])) == "unlock door#garage with key"
  expect reply(command, house_with("key", ["Opener", "magic "])) == "not opener|magic: key"
  expect reply("take the switchable things") == `Nothing here fits "the switchable things".`
}

test "a slot for one thing refuses a plural that fits several, however many suit" {
  target = each("the boxes", "the doors", "two boxes")
  expect reply("put the key in {target}")
    == "That takes just one thing, and \"{target}\" is several."
  expect reply("put the key in the red boxes") == "put key -> red_box"
  expect reply("put the key in the blue boxes") == "not container: blue_box"
}

test "a plural that's left with nothing that suits is a problem" {
  expect reply("turn off {each("", "the lights and ")}the doors") == "not switchable: {doors}"
  expect reply("lock the doors except the ones in the kitchen and the garage")
    == "not lockable: door#hall"
}

test "so is a phrase that can only be met with a thing that doesn't suit" {
  expect reply("put the key in the blue box") == "not container: blue_box"
  expect reply(each("lock the door in the hall", "lock three doors")) == "not lockable: door#hall"
  expect reply(each("turn off the fan and the key", "take the key / turn off it"))
    == "not switchable: key"
  expect reply("turn off {each("the door", "two doors")}") == "not switchable: {doors}"
  expect reply("lock the doors and the door in the hall") == "not lockable: door#hall"
  expect reply("unlock the door in the garage with the fan") == "not opener|magic: fan#kitchen"
}

test "a count may be met before an exception that takes out what doesn't suit" {
  script = each("the one in the hall", "the door / 2")
  expect reply("lock the three doors except {script}") == "lock door#kitchen door#garage"
  expect reply("lock the three doors except the door / 1") == "not lockable: door#hall"
}

test "the problem comes before any question, even in an unfinished command" {
  expect reply("unlock the key") == "not lockable: key"
  expect reply("put the light in the blue box") == "not container: blue_box"
  expect reply("plug the key into the box") == "not switchable: key"
  expect reply("turn off the doors except the door") == "not switchable: {doors}"
  expect reply("unlock the door in the garage") == "Unlock the door in the garage with what?"
  expect reply("unlock the door in the garage / {each("", "the fan / ")}the key")
    == "unlock door#garage with key"
}

test "words that don't fit get the problem that they would without traits" {
  expect reply(each("put the sofa in the blue box", "turn off the key and the sofa"))
    == `Nothing here fits "the sofa".`
  expect reply("lock four doors") == `I only see 3 for "four doors".`
}

test "the problem names its things, and says where look-alikes are" {
  var parser = new_parser()
  expect parser.hear("put the key in the blue box", scene_of(house()))
    == :problem(:unsuitable([Mention { id: "blue_box", text: "the blue box" }], ["container"]))
  :problem(refusal) = parser.hear("turn off the doors", scene_of(house())) else panic("none suits")
  expect "{refusal}"
    == "I can't do that with the door in the kitchen, the door in the hall or the door in the garage."
}

test "a reading that has the problem isn't offered" {
  expect reply("turn off the lights in the kitchen and the hall") == "off light#kitchen light#hall"
  expect reply("turn off the lights in the kitchen and the garage") == "not switchable: garage"
  expect reply("take the lights in the kitchen and the hall")
    == "Do you mean 1) take the lights (in the kitchen and in the hall) or "
      + "2) take the lights (in the kitchen) and the hall?"
}

test "readings that differ only in what they skip are one action" {
  command = "turn off the doors and lights in the kitchen"
  things = house_with("door#kitchen", ["switchable"])
  expect reply(command, things) == "off door#kitchen light#kitchen skipping door#hall door#garage"
  expect reply(command.replace("turn off", "take"), things).starts_with("Do you mean")
}
