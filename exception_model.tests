// Draws commands that have up to three exceptions, and works out all that each could mean. Like the
// other models, it uses none of the package's code.
import random { Rng }
import ./endings { Ending, combinations, endings }
import ./visible { Thing }
import ./workshop { workshop }
import ./worlds { Item, ids, present, random_world, world_scene }

// Such as "except the red one" or "except the small ones".
data Exception { adjective: Text, is_plural: Bool }

const adjectives: List<Text> = ["red", "blue", "small", "big"]

// Returns one exception or none.
fn maybe_exception(edit rng: Rng) -> List<Exception> {
  if rng.below(3) == 0 { return [] }
  [Exception { adjective: adjectives[rng.below(4)], is_plural: rng.below(4) == 0 }]
}

fn text_of(exceptions: [Exception]) -> Text {
  exceptions
    .map(
      exception => "except the {exception.adjective} one{if exception.is_plural { "s" } else { "" }}"
    )
    .join(" ")
}

fn Exception.fits(self, item: Item) -> Bool {
  @adjective == item.color.name or @adjective == if item.is_small { "small" } else { "big" }
}

// Every list of things that may be meant by `count` of these, where 0 means all. Each exception is
// taken from what those before it leave, and the count may be met at any point.
fn meanings(world: [Item], left: [Int], count: Int, exceptions: [Exception]) -> List<List<Int>> {
  if left.is_empty() { return [] }
  exception =
    exceptions.first() else return combinations(left, if count == 0 { left.size } else { count })

  among = left.filter(at => exception.fits(world[at]))
  if among.is_empty() { return [] }
  combinations(among, if exception.is_plural { among.size } else { 1 }).flat_map(excepted => {
    rest = left.filter(at => not excepted.has(at))
    meanings(world, rest, if left.size == count { 0 } else { count }, exceptions[1..])
  })
}

test "no exception is lost, however many there are" (seed: u32) {
  var rng = random.new(seed)
  for _ in 0..10 {
    // The keys are moved and a box is the target, so neither is left out of the other.
    var world = random_world(edit rng)
    for at, edit item in world {
      item.noun = if at % 3 == 0 { :box } else { :key }
    }

    scene = world_scene(world, [Thing { id: "stick", names: ["stick"] }])
    keys = present(world).filter(at => world[at].noun == :key)
    boxes = present(world).filter(at => world[at].noun == :box)
    count = rng.below(4)
    first = maybe_exception(edit rng)
    (second, third) = (maybe_exception(edit rng), maybe_exception(edit rng))

    // The second may be the keys' or the box's. The third can't be the stick's.
    var possible = Set<Ending>()
    for cut in 0..=second.size {
      for things in meanings(world, keys, count, first + second[..cut] + third) {
        for target in meanings(world, boxes, 1, second[cut..]) {
          possible.add(Ending { things: ids(things), target: ids(target)[0] })
        }
      }
    }

    parts = [
      "push {["the keys", "a key", "two keys", "three keys"][count]} {text_of(first)}",
      "to the box {text_of(second)}",
      "with the stick {text_of(third)}",
    ]

    // Any of the parts may be the rest of an unfinished command.
    var parser = workshop.parser(), said = copy parts[0]
    for part in parts[1..] {
      if rng.below(3) == 0 { _ = parser.hear(replace(edit said, ""), scene) }
      said.add(" {part}")
    }

    expect endings(parser, said, scene) == possible
  }
}
