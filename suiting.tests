import ./house { fixture, house }
import ./stage { summary }
import ./things { thing }
import ./visible { Location, Thing }

const switchable = "light#kitchen fan#kitchen light#hall light#bedroom"
const doors = "door#kitchen door#hall door#garage"

test "a plural skips what doesn't suit, and lists it" {
  expect house.reply("turn off everything")
    == "off {switchable} skipping {doors} red_box blue_box key"
  expect house.reply("turn off everything in the kitchen")
    == "off light#kitchen fan#kitchen skipping door#kitchen"
  expect house.reply(each("lock the doors", "lock every door", "take the doors / lock them"))
    == "lock door#kitchen door#garage skipping door#hall"
}

test "what's excepted, or is the target, isn't listed as skipped" {
  expect house.reply("turn off everything except the key")
    == "off {switchable} skipping {doors} red_box blue_box"
  expect house.reply("plug everything into the red box except the doors")
    == "plug {switchable} -> red_box skipping blue_box key"
}

test "a later pronoun doesn't mean what was skipped" {
  expect house.reply("lock the doors / take them") == "take door#kitchen door#garage"
}

test "traits are matched exactly, any one will do, and nobody can say them" {
  command = "unlock the door in the garage with the key"
  expect house.with_traits("key", ["old", "magic"]).reply(command) == "unlock door#garage with key"
  expect house.with_traits("key", ["Opener", "magic "]).reply(command) == "not opener|magic: key"
  expect house.reply("take the switchable things") == `Nothing here fits "the switchable things".`
}

test "a slot for one thing refuses a plural that fits several, however many suit" {
  target = each("the boxes", "the doors", "two boxes")
  expect house.reply("put the key in {target}")
    == "That takes just one thing, and \"{target}\" is several."
  expect house.reply("put the key in the red boxes") == "put key -> red_box"
  expect house.reply("put the key in the blue boxes") == "not container: blue_box"
}

test "a plural that's left with nothing that suits is a problem" {
  expect house.reply("turn off {each("", "the lights and ")}the doors") == "not switchable: {doors}"
  expect house.reply("lock the doors except the ones in the kitchen and the garage")
    == "not lockable: door#hall"
}

test "a phrase that can only be met with a thing that doesn't suit is a problem" {
  expect house.reply("put the key in the blue box") == "not container: blue_box"
  expect house.reply(each("lock the door in the hall", "lock three doors"))
    == "not lockable: door#hall"
  expect house.reply(each("turn off the fan and the key", "take the key / turn off it"))
    == "not switchable: key"
  expect house.reply("turn off {each("the door", "two doors")}") == "not switchable: {doors}"
  expect house.reply("lock the doors and the door in the hall") == "not lockable: door#hall"
  expect house.reply("unlock the door in the garage with the fan")
    == "not opener|magic: fan#kitchen"
}

test "a count may be met before an exception that takes out what doesn't suit" {
  script = each("the one in the hall", "the door / 2")
  expect house.reply("lock the three doors except {script}") == "lock door#kitchen door#garage"
  expect house.reply("lock the three doors except the door / 1") == "not lockable: door#hall"
}

test "`:unsuitable` comes before any question, even in an unfinished command" {
  expect house.reply("unlock the key") == "not lockable: key"
  expect house.reply("put the light in the blue box") == "not container: blue_box"
  expect house.reply("plug the key into the box") == "not switchable: key"
  expect house.reply("turn off the doors except the door") == "not switchable: {doors}"
  expect house.reply("unlock the door in the garage") == "Unlock the door in the garage with what?"
  expect house.reply("unlock the door in the garage / {each("", "the fan / ")}the key")
    == "unlock door#garage with key"
}

test "words that don't fit get the problem that they would without traits" {
  expect house.reply(each("put the sofa in the blue box", "turn off the key and the sofa"))
    == `Nothing here fits "the sofa".`
  expect house.reply("lock four doors") == `I only see 3 for "four doors".`
}

test "`:unsuitable` names its things, and says where look-alikes are" {
  var parser = house.parser()
  expect parser.hear("put the key in the blue box", house.scene())
    == :problem(:unsuitable([Mention { id: "blue_box", text: "the blue box" }], ["container"]))
  :problem(refusal) = parser.hear("turn off the doors", house.scene()) else panic("none suits")
  expect "{refusal}"
    == "I can't do that with the door in the kitchen, the door in the hall or the door in the garage."
}

test "a reading whose things don't suit isn't offered" {
  expect house.reply("turn off the lights in the kitchen and the hall")
    == "off light#kitchen light#hall"
  expect house.reply("turn off the lights in the kitchen and the garage")
    == "not switchable: garage"
  expect house.reply("take the lights in the kitchen and the hall")
    == "Do you mean 1) take the lights (in the kitchen and in the hall) or "
      + "2) take the lights (in the kitchen) and the hall?"
}

test "readings that differ only in what they skip are one action" {
  command = "turn off the doors and lights in the kitchen"
  stage = house.with_traits("door#kitchen", ["switchable"])
  expect stage.reply(command) == "off door#kitchen light#kitchen skipping door#hall door#garage"
  expect stage.reply(command.replace("turn off", "take")).starts_with("Do you mean")
}

const which_door = `Which do you mean by "the door": `

test "a singular phrase asks as it would without traits, but offers only what suits" {
  command = "put the key in the box"
  expect house.reply(command) == `Which do you mean by "the box": 1) the red box?`
  expect house.reply("{command} / {each("", "the blue one / ")}yes") == "put key -> red_box"
  expect house.reply("{command} / {each("the blue one", "2")}")
    == "That doesn't answer the question."
  expect house.reply("lock the door")
    == which_door + "1) the door in the kitchen or 2) the door in the garage?"
  expect house.reply("lock the door / yes") == "That doesn't answer the question."
  expect house.reply("lock the door / all") == "lock door#kitchen door#garage"
  expect house.reply("take the boxes / put the key in it")
    == `Which do you mean by "it": 1) the red box?`
}

test "a count asks as it would without traits, but offers only what suits" {
  expect house.reply("lock two doors")
    == `Which 2 do you mean by "two doors": 1) the door in the kitchen or 2) the door in the garage?`
  expect house.reply("lock two doors / {each("yes", "both")}") == "lock door#kitchen door#garage"
  expect house.with_traits("door#kitchen", []).reply("lock two doors")
    == "not lockable: door#kitchen door#hall"
}

test "an option is told apart from a look-alike that isn't offered" {
  expect house.with_traits("door#kitchen", []).reply("lock the door")
    == which_door + "1) the door in the garage?"
}

test "readings that differ only in what they don't offer share their question" {
  // The old bolt is on the hall's door, but isn't said to be in the hall.
  on_door = [
    Location { relation: :on, id: "door#hall" },
    Location { relation: :inside, id: "hall" },
  ]
  elsewhere = [Location { relation: :on, id: "door#hall" }]
  bolts = [
    Thing { ..thing("red_bolt"), locations: on_door, traits: ["lockable"] },
    Thing { ..thing("blue_bolt"), locations: on_door },
    Thing { ..thing("old_bolt"), locations: elsewhere },
  ]

  expect house.with_more(bolts).reply("lock the bolt on the door in the hall")
    == `Which do you mean by "the bolt": 1) the red bolt?`
}

test "a place or an exception needn't suit" {
  expect house.reply("turn off everything except the door")
    == which_door
      + "1) the door in the kitchen, 2) the door in the hall or 3) the door in the garage?"
  lamps = [fixture("lamp", "red_box", ["switchable"]), fixture("lamp", "blue_box", [])]
  command = "turn off the lamp in the box"
  expect house.with_more(lamps).reply(command)
    == `Which do you mean by "the box": 1) the red box or 2) the blue box?`
  expect house.with_more(lamps).reply("{command} / red") == "off lamp#red_box"
  expect house.with_more(lamps).reply("{command} / blue") == "not switchable: lamp#blue_box"
}

test "an exception that's only a number offers only what suits" {
  expect house.reply("turn off all but one")
    == `Which do you mean by "one": 1) the light in the kitchen, 2) the fan, `
      + "3) the light in the hall or 4) the light in the bedroom?"
  expect house.reply("turn off all but one / any")
    == "off fan#kitchen light#hall light#bedroom skipping {doors} red_box blue_box key"
}

test "an exception that's only a number offers what suits, even if no answer can then do" {
  var parser = house.parser()
  expect summary(parser.hear("Lock the three doors except one", house.scene()))
    == `Which do you mean by "one": 1) the door in the kitchen or 2) the door in the garage?`
  expect parser.hear("1", house.scene()) is :problem(problem)
    and "{problem}" == "I can't do that with the door in the hall."
}

test "a chosen thing that no longer suits is the problem" {
  answer = each("1", "the one in the kitchen", "both")
  expect house.reply("lock the door / [set door#kitchen] / {answer}")
    == "not lockable: door#kitchen"
  expect house.reply("lock two doors / [set door#kitchen] / {each("yes", "any")}")
    == "not lockable: door#kitchen"
}

test "a plural skips what has stopped suiting by the time of the answer" {
  expect house.reply("plug the lights into the box / [set light#hall] / red")
    == "plug light#kitchen light#bedroom -> red_box skipping light#hall"
}

test "\"any\" passes over an option that no longer suits, if it had to suit" {
  expect house.reply("lock the door / [set door#kitchen] / any") == "lock door#garage"
  expect house.reply("put the key in the box / [set red_box] / any") == "not container: red_box"
  expect house.reply("turn off the lights but one / [set light#kitchen] / any")
    == "off light#bedroom skipping light#kitchen"
  expect house.reply("lock the doors except the door / [set door#kitchen] / any")
    == "lock door#garage skipping door#hall"
}

test "what I chose to except needn't still suit" {
  expect house.reply("turn off the lights but one / [set light#kitchen] / 1")
    == "off light#hall light#bedroom"
}

test "a question that an answer narrows offers what suits by then" {
  expect house.reply("lock the door / [set door#kitchen] / the door")
    == which_door + "1) the door in the garage?"
  expect house.reply("turn off two lights / [set light#hall] / all / yes")
    == "off light#kitchen light#bedroom"
}

test "nothing is asked about one exception, if another leaves nothing that suits" {
  expect house.reply("turn off everything except the door, the lights, the fan and the boxes")
    == "not switchable: {doors} key"
}

test "`:unsuitable` doesn't name what's excepted, even while a place is in doubt" {
  stage = house.with_more([
    fixture("rag", "red_box", []),
    fixture("pen", "red_box", []),
    fixture("cup", "blue_box", []),
  ])

  expect stage.reply("turn off everything in the box except the pen")
    == "not switchable: rag#red_box cup#blue_box"
}

test "an exception's own place may leave something that suits" {
  lamps = ["red_box", "blue_box"].map(id => fixture("lamp", id, ["switchable"]))
  command = "turn off the things in the boxes except the lamps in the box"
  expect house.with_more(lamps + [fixture("rag", "red_box", [])]).reply("{command} / red")
    == "off lamp#blue_box skipping rag#red_box"
}

test "a number that would except all that suits is the problem at once" {
  expect house.reply("lock all but {each("two", "three")}")
    == "not lockable: light#kitchen fan#kitchen light#hall door#hall light#bedroom red_box blue_box key"
  expect house.reply("turn off the doors but one") == "not switchable: {doors}"
}

test "exceptions that share a place may each be in one that I chose" {
  stage = house.with_more([
    fixture("old_lamp", "red_box", ["switchable"]),
    fixture("new_lamp", "red_box", ["switchable"]),
    fixture("new_lamp", "blue_box", ["switchable"]),
  ])

  expect stage.reply(
    "turn off everything except the old and new lamps in the box and the door / both"
  ).starts_with(which_door)
}
