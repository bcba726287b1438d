// Compares a parser whose slots name traits with one whose slots don't, by every action that their
// questions can lead to. Unlike talk_model.tests, it knows nothing of when a problem is found.
import random
import ./endings { Ending, endings }
import ./stage { parser_for }
import ./visible { Location, Parser, Thing }
import ./worlds { Item, random_kind, random_traits, random_world, world_scene }

fn new_parser(has_traits: Bool) -> Parser<Text> {
  (things, target) = if has_traits { (":light", ":hollow") } else { ("", "") }
  parser_for([
    ("move", "take <things{things}>"),
    ("move", "put <things{things}> on <target{target}>"),
  ])
}

fn has_trait(world: [Item], id: Str, name: Text) -> Bool {
  id.to_int() is some(at) and world[at].traits.has(name)
}

// What's left of an action, if only what suits may be in it.
fn sifted(ending: Ending, is_plural: Bool, world: [Item]) -> Ending? {
  if ending.target is some(id) and not has_trait(world, id, "hollow") { return none }
  things = ending.things.filter(id => has_trait(world, id, "light"))
  if things.is_empty() or (things != ending.things and not is_plural) { return none }
  Ending { ..ending, things }
}

const exceptions: List<Text> = [
  "",
  "except the red one",
  "except the small ones",
  "except the blue one and the small one",
  "except the ones on the box",
]

test "traits only take out what doesn't suit, however a command is read" (seed: u32) {
  var rng = random.new(seed)
  for _ in 0..20 {
    var world = random_world(edit rng)
    for edit item in world { item.traits = random_traits(edit rng) }
    count = rng.below(4)
    things = "{["the", "the", "two", "three"][count]} {if count == 1 { world[0].noun.name } else { world[0].noun.plural }}"
    places = List.filled_by(rng.below(3), _ => "on the {random_kind(edit rng).text()}")
    words =
      [["take", "put"][rng.below(2)], things] + places + [exceptions[rng.below(exceptions.size)]]
    (command, scene) = (words.join(" "), world_scene(world))
    plain = endings(new_parser(has_traits: false), command, scene)

    expect endings(new_parser(has_traits: true), command, scene)
      == Set.of(plain.filter_map(ending => sifted(ending, count == 0, world)))
  }
}

test "a list of places in an exception is never read as things that don't suit" (seed: u32) {
  var rng = random.new(seed)
  for _ in 0..10 {
    world = random_world(edit rng)
    lamps = List.filled_by(6, at => Thing {
      id: "lamp {at}",
      names: ["lamp"],
      locations: [Location { relation: :on, id: "{rng.below(world.size)}" }],
      traits: ["light"],
    })

    // Only lamps can be excepted from lamps, so in the first command each item is a place.
    scene = world_scene(world, lamps + [Thing { id: "spare", names: ["lamp"], traits: ["light"] }])
    list = List.filled_by(2 + rng.below(2), _ => "the {world[rng.below(world.size)].noun}")
    exception = "except the lamps on {list.join(" and ")}"
    as_places = endings(new_parser(has_traits: false), "take the lamps {exception}", scene)
    if as_places.is_empty() { continue }
    expect endings(new_parser(has_traits: true), "take everything {exception}", scene) == as_places
  }
}
