// Commands such as "burn all but one of the boxes", where the exception says what "all" is of.
import random
import ./endings { combinations, endings }
import ./store { store }
import ./things { thing }
import ./visible { Thing }
import ./workshop { workshop }
import ./worlds { Kind, ids, maybe_color, of_kind, random_world, world_scene }

test "\"all but\" a number of a kind is only of that kind" {
  exception = each("one of the boxes", "one box")
  expect store.reply("burn all but {exception}")
    == "Which do you mean by \"{exception}\": 1) the red box, 2) the blue box or 3) the green box?"
  expect store.reply("burn all but {exception} / {each("1", "the red one")}")
    == "burn blue_box green_box"
  expect store.reply("burn all except two of the boxes / 1 and 2") == "burn green_box"
  expect store.reply("burn all but one of the boxes on the table / the red one") == "burn blue_box"
  expect store.reply("take the cups / burn all but one of them / the red one") == "burn blue_cup"
}

test "\"all but one cup\" is only of cups beside a target, and as a late exception" {
  command = each(
    "put all but one of the cups in the green box",
    "put all in the green box but one of the cups",
    "put all / in the green box except one cup",
  )
  expect store.reply("{command} / the red one") == "put_in blue_cup -> green_box"
}

test "\"all but one box\" can't go on to other things" {
  command = each("burn all but one box and the lamp", "turn all off except two boxes, the lamp")
  expect store.reply(command) == "I don't understand that."
}

test "\"everything\", and \"all\" with any other exception, cover the whole scene" {
  command = each("everything but one of the boxes", "everything but one box", "all but one")
  expect store.reply("burn {command} / the red box")
    == "burn blue_box lamp green_box red_cup blue_cup key coin"
  expect store.reply("burn all but the lamp")
    == "burn red_box blue_box green_box red_cup blue_cup key coin"
  expect store.reply("burn all but {each("the two", "both")} cups")
    == "burn red_box blue_box lamp green_box key coin"
}

test "\"all but a box\" covers the whole scene, since it has no number" {
  expect store.reply("Burn all but a box / the red one")
    == "burn blue_box lamp green_box red_cup blue_cup key coin"
}

test "\"all on the table but one box\" is of all that's on the table" {
  command = "Burn all on the table but one box"
  expect store.reply(command)
    == `Which do you mean by "one box": 1) the red box or 2) the blue box?`
  expect store.reply("{command} / the red one") == "burn blue_box lamp"
}

test "\"all but\" numbers of two kinds isn't understood" {
  expect store.reply("Burn all but one cup and one box") == "I don't understand that."
}

test "the kind of \"all but one …\" may be \"those\", or only have adjectives or places" {
  expect store.reply("take the cups / burn all but one of those / red") == "burn blue_cup"
  expect store.reply("burn all but one red one / the box") == "burn red_cup"
  expect store.reply("burn all but two {each("", "of the things ")}on the table / the boxes")
    == "burn lamp"
  expect store.reply("burn all but two of the boxes on the table and the shelf / red and blue")
    == "burn green_box"
}

test "in \"all but one light\", a name that's an adjective too is only a name" {
  things = ["big_light", "small_light", "light_box"].map(id => thing(id))
  expect store.with_only(things).reply("burn all but one light / the big one") == "burn small_light"
}

test "the problems and questions of \"all but one …\" have the words that I said" {
  expect store.reply("burn all but one sofa") == `Nothing here fits "one sofa".`
  expect store.reply("burn all but one of them") == `I don't know what "one of them" refers to.`
  expect store.reply("burn all but one of the three cups") == `I only see 2 for "the three cups".`
  expect store.reply("burn all but one lamp") == `That leaves nothing for "all".`
  expect store.reply("put all but one box on the table")
    == "Put all except one box on the table in what?"
}

test "an answer that rules out a number of a kind leaves the other kinds" {
  expect store.reply("burn two things on the table / not one lamp") == "burn red_box blue_box"
}

// Each "_" is where the exception goes, and a "/" ends an unfinished command.
const frames: List<Text> = [
  "take all _",
  "take the stick and all _",
  "turn all off _",
  "move all _ to the crate",
  "move all to the crate _",
  "move all / to the crate _",
]

test "\"all but\" some number of a kind acts on the rest of that kind, and no other" (seed: u32) {
  var rng = random.new(seed)
  for _ in 0..20 {
    var world = random_world(edit rng)
    for edit item in world { item.is_scenery = rng.below(4) == 0 }
    scene = world_scene(world, ["stick", "crate"].map(id => Thing { id, names: [id] }))
    kind = Kind { noun: world[0].noun, color: maybe_color(edit rng), is_small: false }
    (count, fitting) = (1 + rng.below(2), of_kind(world, kind))
    var parser = workshop.parser()
    parser.mention(ids(fitting), scene)

    // The things that are of the kind, for each thing that its place could be.
    var groups: List<List<Int>> = [fitting], place = ""
    if world.get(world[0].support) is some(support) and rng.below(2) == 0 {
      place = "{["on", "from", "that are on"][rng.below(3)]} the {support.noun}"
      groups = of_kind(world, Kind { noun: support.noun, color: none, is_small: false })
        .map(holder => fitting.filter(at => world[at].support == holder))
    }

    number = [["one", "1", "any one"], ["two", "2", "any two"]][count - 1][rng.below(3)]
    noun = [kind.text(count > 1), "of the {kind.text(true)}", "of them"][rng.below(3)]
    opening = ["but", "except", "except for", "apart from"][rng.below(4)]
    frame = frames[rng.below(frames.size)]
    command = frame.replace("_", "{opening} {number} {noun} {place}")
    (start, rest) = command.cut('/')
    if rest is not none { _ = parser.hear(start, scene) }

    // "From" also says where the stick is, and it's nowhere.
    others: List<Text> = if frame.contains("stick") { ["stick"] } else { [] }
    if not others.is_empty() and place.starts_with("from") { groups.clear() }
    possible = groups
      .filter(group => group.size > count)
      .flat_map(group => combinations(group, group.size - count))
    expect Set.of(endings(parser, rest else start, scene).map(ending => ending.things))
      == Set.of(possible.map(things => ids(things) + others))
  }
}
