// "Those" with a place, which isn't a pronoun in an exception or after a plural noun.
import random { Rng }
import ./endings { endings }
import ./stage { summary }
import ./store { store }
import ./things { placed }
import ./visible { Parser, Scene, Thing }
import ./workshop { workshop }
import ./worlds { Item, ids, present, random_world, world_scene }

test "\"those\" with a place, in an exception, means the ones that are there" {
  before = each("", "open the red box / ")
  link = each("", "that are ")
  expect store.reply("{before}burn the boxes except those {link}on the table") == "burn green_box"
}

test "\"those\" with a place, after a plural noun in a list, means the ones that are there" {
  before = each("", "take the red cup / ")
  expect store.reply("{before}burn the boxes on the table and those on the shelf")
    == "burn red_box blue_box green_box"
}

test "\"those\" is a pronoun unless it has a place, and is excepted or follows a plural noun" {
  before = "take the red box and the red cup"
  expect store.reply("{before} / burn those on the shelf") == "burn red_cup"
  expect store.reply("{before} / burn the lamp and those on the shelf") == "burn lamp red_cup"
  expect store.reply("{before} / burn everything in the red box and those on the shelf")
    == "burn key coin red_cup"
  expect store.reply("take the cups / burn everything except those")
    == "burn red_box blue_box lamp green_box key coin"
}

test "\"those\" is a pronoun if it has a noun or an adjective of its own" {
  noun = each("boxes", "red ones", "things")
  expect store.reply("open the red box / burn the boxes except those {noun} on the table")
    == "burn blue_box green_box"
}

test "\"those\" is \"the ones\" in an exception's place, but not in its source" {
  things = [placed("gold_coin", :inside, "blue_box"), placed("pen", :inside, "green_box")]
  expect store.with_more(things).reply(
    "open the red box / burn the things in the boxes except the ones in those on the table"
  ) == "burn pen"
  expect store.with_more(things)
      .reply("open the red box / take all but the key from those on the table")
    == "get coin"
}

test "\"these\" is a pronoun even with a place, in an exception" {
  expect store.reply("take the red box and the red cup / burn the boxes except these on the table")
    == "burn blue_box green_box"
}

test "\"every box\" is a plural noun, so \"those\" with a place after it is \"the ones\"" {
  before = "take the red box and the red cup"
  expect store.reply("{before} / burn every box on the table and those on the shelf")
    == "burn red_box blue_box green_box"
}

// A parser that has just spoken of any of the world's items, and perhaps of one that has gone.
fn after_anything(world: [Item], scene: Scene, edit rng: Rng) -> Parser<Text> {
  var parser = workshop.parser()
  parser.mention(ids(present(world) + [world.size]).filter(_ => rng.below(3) == 0), scene)
  parser
}

// Each "#" is a plural noun, each "@" a place, and each "_" is "those" or "the ones".
const frames: List<Text> = [
  "take the # except _ @",
  "take everything but _ @ and _ @",
  "take the # except the red one and all _ @",
  "take all but one of _ @",
  // This only shows that what came before doesn't matter. "On the ones" can also be on anything.
  "take everything except the # on those @",
  "turn the # off except _ @",
  "move the # to the crate except two of _ @",
  "take the # and _ @",
  "take the # @ and _ @",
  "take the red things @ and one of _ @",
  "take the # @, _ @, _ @ and _ @",
  "take the things on the # @ and _ @ but the red ones",
]

test "where \"those\" is \"the ones\", it gets all the same replies, whatever came before" (
  seed: u32,
) {
  var rng = random.new(seed)
  for _ in 0..10 {
    world = random_world(edit rng)
    scene = world_scene(world, [Thing { id: "crate", names: ["crate"] }])
    var command = ""
    for at, part in frames[rng.below(frames.size)].split('@').list() {
      preposition = ["on", "on", "that are on", "from"][rng.below(4)]
      if at > 0 {
        command.add("{preposition} the {world[rng.below(world.size)].noun}")
      }

      command.add(part.replace("#", world[0].noun.plural))
    }

    var parser = after_anything(world, scene, edit rng), plain = workshop.parser()
    var said = command.replace("_", "those"), plain_said = command.replace("_", "the ones")
    loop {
      expected = summary(plain.hear(plain_said, scene)).replace("the ones", "those")
      expect "{command}: {summary(parser.hear(said, scene))}" == "{command}: {expected}"
      question = plain.question() else break
      last = question.wanted + rng.below(question.options.size - question.wanted + 1)
      said = List.filled_by(question.wanted, at => "{last - at}").join(" and ")
      plain_said = said
    }
  }
}

test "what I except as \"those\" in some place is never included" (seed: u32) {
  var rng = random.new(seed)
  for _ in 0..10 {
    var world = random_world(edit rng)
    table_at = world.size + 1
    for edit item in world { item.support = [item.support, table_at][rng.below(2)] }
    on_table = ids(present(world).filter(at => world[at].support == table_at))
    scene = world_scene(world, [Thing { id: "{table_at}", names: ["table"] }])
    things = ["everything", "all", "the {world[0].noun.plural}", "them", "two things"][rng.below(5)]
    command = ["take {things}", "turn {things} off"][rng.below(2)]
    those = ["those", "all those", "all of those", "those ones"][rng.below(4)]
    place = ["on", "that are on", "from", "off"][rng.below(4)]
    parser = after_anything(world, scene, edit rng)
    for ending in endings(parser, "{command} except {those} {place} the table", scene) {
      expect not ending.things.any(id => on_table.has(id))
    }
  }
}
