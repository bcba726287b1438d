// Phrases such as "two of the nine boxes", which also say how many there are.
import random
import ./playroom { playroom, tidy_room }
import ./stage { summary }
import ./things { placed, thing }
import ./worlds { random_kind, random_world }

test "\"two of the nine boxes\" is refused if there are fewer than nine" {
  lead = each("one", "two", "three", "both", "any", "either")
  expect tidy_room.reply("burn {lead} of the nine boxes") == `I only see 2 for "the nine boxes".`
}

test "\"one of the two balls\" is accepted if there are more than two" {
  expect tidy_room.reply("burn one of the two boxes")
    == `Which do you mean by "one of the two boxes": 1) the red box or 2) the blue box?`
  expect tidy_room.reply("burn one of the two balls")
    .ends_with("1) the red ball, 2) the green ball or 3) the yellow ball?")
}

test "the total of \"two of the three balls\" is counted before the exceptions" {
  expect tidy_room.reply("burn two of the three balls except the red one")
    == "burn green_ball yellow_ball"
}

test "the total of \"in one of the two boxes\" counts the empty boxes too" {
  stage = tidy_room.with_more([placed("key", :inside, "red_box")])
  expect stage.reply("burn the key in one of the two boxes") == "burn key"
  expect stage.reply("burn the key in one of the three boxes")
    == `I only see 2 for "the three boxes".`
}

test "the total of \"two of the three balls\" only counts those in the place that I chose" {
  stage = tidy_room.with_more([thing("low_table"), placed("blue_ball", :on, "low_table")])
  expect stage.reply("burn two of the three balls on the table / 1")
    == `I only see 2 for "the three balls on the table".`
}

test "the total of \"one of the two boxes\" is counted again after an answer" {
  var parser = playroom.parser()
  _ = parser.hear("burn one of the two boxes", tidy_room.scene())
  rest = tidy_room.without("red_box").scene()
  expect summary(parser.hear("blue", rest)) == `I only see 1 for "the two boxes".`
}

// Each "_" is where a counted phrase goes.
const frames: List<Text> = [
  "burn _",
  "burn _ except the red ones",
  "burn everything except _",
  "pick the small things up except _",
  "burn the things on _",
  "put everything in _",
]

test "\"one of the three\" is refused just where there aren't three" (seed: u32) {
  var rng = random.new(seed)
  for _ in 0..20 {
    world = random_world(edit rng)
    scene = worlds.world_scene(world)
    (kind, total) = (random_kind(edit rng), 2 + rng.below(3))
    (frame, lead) = (frames[rng.below(frames.size)], ["one of", "two of"][rng.below(2)])
    all_of_them = "the {total} {kind.text(true)}"
    var parser = playroom.parser(), other = playroom.parser()
    reply = parser.hear(frame.replace("_", "{lead} {all_of_them}"), scene)

    // An exception only counts what it's taken from.
    fitting =
      worlds.of_kind(world, kind).count(at => world[at].is_small or not frame.contains("small"))
    if fitting < total {
      // If the place holds nothing, the problem is about "the things", and quotes their words.
      expect reply is :problem(_)
      expect summary(reply).replace("the things on {lead} ", "the things on ")
        == summary(other.hear(frame.replace("_", all_of_them), scene))
    } else {
      uncounted = other.hear(frame.replace("_", "{lead} the {kind.text(true)}"), scene)
      expect summary(reply).replace("the {total} ", "the ") == summary(uncounted)
    }
  }
}
