// A place in the middle of a list that holds nothing, but that the verb could act on.
import random
import ./house { fixture, house }
import ./things { placed, scene_of, thing }
import ./visible { Thing }

const with_fan = "the lights in the kitchen, the fan and the hall"

test "a middle place that holds nothing and suits is a problem" {
  expect house.reply("turn off {with_fan}") == `Nothing here fits "the lights in the fan".`
}

test "an empty middle place that suits is a problem even where no harm would come" {
  expect house.reply("turn off everything in the kitchen, the fan and the hall")
    == `Nothing here fits "everything in the fan".`
}

test "an empty middle place that doesn't suit needs no question, nor a last item that does" {
  expect house.reply("turn off the lights in the kitchen, the garage and the hall")
    == "off light#kitchen light#hall"
  expect house.reply("turn off the lights in the kitchen, the hall and the fan")
    == "off light#kitchen light#hall fan#kitchen"
}

test "a middle place's problem comes before any other question, and is the same in an answer" {
  script = each(
    "plug {with_fan}",
    "plug {with_fan} into the box",
    "plug / {with_fan} into the key",
    "turn off a thing / {with_fan}",
    "turn off the lights and the fan except {with_fan}",
  )
  expect house.reply(script) == `Nothing here fits "the lights in the fan".`
}

test "an empty middle place that fits as a thing is asked about, and options do what they say" {
  stage = house.with_traits("hall", ["switchable"])
  expect stage.reply("turn off {with_fan}").starts_with("Do you mean")
  expect stage.reply("turn off {with_fan} / 1") == "off light#kitchen light#hall"
  expect stage.reply("turn off {with_fan} / 2") == "off light#kitchen fan#kitchen hall"
  expect stage.reply("plug {with_fan} into the box / red / 1")
    == "plug light#kitchen light#hall -> red_box"
  expect stage.reply("turn off one of {with_fan} / 1 / 2") == "off light#hall"
}

test "a question about an earlier command doesn't let a middle place be passed over" {
  expect house.reply("take the lights in the kitchen and the hall / turn off {with_fan}")
    == `Nothing here fits "the lights in the fan".`
}

test "whether a middle place suits goes by its traits at the time of an answer" {
  var parser = house.parser()
  expect parser.hear("plug {with_fan} into the box", house.with_traits("fan#kitchen", []).scene())
    is :question(_)
  expect parser.hear("red", house.scene()) == :problem(:not_there("the lights in the fan"))
}

// Each "_" is where a list of places goes, and a "/" ends an unfinished command.
const frames: List<Text> = [
  "turn off the lights in _",
  "turn off everything in _",
  "turn off the radio and every light in _",
  "turn off the lights except the ones in _",
  "turn off everything except the lights in _",
  "turn off the lights but the old one from _",
  "turn off the bulbs on the lights in _",
  "plug the lights in _ into the radio",
  "plug the lights in _ / into the radio",
  "plug the lights into the radio except those in _",
]

const rooms: List<Text> = ["kitchen", "closet", "cabinet", "hall"]

test "there's only an action at once if no empty place in a list suits" (seed: u32) {
  var rng = random.new(seed)
  for _ in 0..10 {
    var things: List<Thing> = [
      Thing { ..thing("radio"), traits: ["switchable"] },
      Thing { ..thing("light"), traits: ["switchable"] },
      Thing { ..fixture("old_light", "kitchen", ["switchable"]), id: "old" },
    ]

    // The first and the last always have a light, with a bulb on it.
    var is_any_suitable = false, is_passed_over = false
    for at, room in rooms {
      (suits, is_empty) = (rng.below(3) == 0, 0 < at < rooms.size - 1 and rng.below(2) == 0)
      things.push(Thing { ..thing(room), traits: if suits { ["switchable"] } else { [] } })
      is_any_suitable = is_any_suitable or suits
      is_passed_over = is_passed_over or (suits and is_empty)
      if is_empty { continue }
      things.push(fixture("light", room, ["switchable"]))
      things.push(Thing { ..placed("bulb#{room}", :on, "light#{room}"), traits: ["switchable"] })
    }

    list = "the {rooms.join([", the ", " and the ", ", "][rng.below(3)])}"
    command = frames[rng.below(frames.size)].replace("_", list)
    var parser = house.parser()
    replies = command.split('/').map(text => parser.hear(text, scene_of(things)))
    has_acted = replies.any(said => said is :action(_))
    if is_passed_over or not is_any_suitable {
      expect (command, has_acted) == (command, not is_passed_over)
    }
  }
}
