// Draws what a list means, and then says it with the words that its items share said only once.
// The parser has to act on that meaning, or else offer it.
import random { Rng }
import ./conversation { new_parser }
import ./model { Ending, endings }
import ./storeroom { scene_of }
import ./visible { Thing }

const sizes: List<Text> = ["small", "big"]
const colors: List<Text> = ["red", "blue"]

// One name ends in another, so that a name which is cut short still fits something.
const names: List<Text> = ["cup", "egg cup", "plate"]

fn one_of(words: [Text], edit rng: Rng) -> Text { words[rng.below(words.size)] }

fn maybe_one_of(words: [Text], edit rng: Rng) -> List<Text> {
  [one_of(words, edit rng)][..rng.below(2)]
}

fn random_things(edit rng: Rng) -> List<Thing> {
  List.filled_by(6 + rng.below(20), at => Thing {
    id: "{at}",
    names: [one_of(names, edit rng)],
    adjectives: [one_of(sizes, edit rng), one_of(colors, edit rng)],
  })
}

// An item of a list, with all the words that are meant for it.
data Item { adjectives: List<Text>, name: Text }

fn Item.fits(self, thing: Thing) -> Bool {
  thing.names.has(@name) and @adjectives.all(word => thing.adjectives.has(word))
}

// Items that are said together, such as "the red and blue cups".
data Group { text: Text, items: List<Item> }

fn random_group(edit rng: Rng) -> Group {
  name = one_of(names, edit rng)
  color = maybe_one_of(colors, edit rng)
  match rng.below(3) {
    0 => Group { text: "the {color.join("")} {name}s", items: [Item { adjectives: color, name }] }
    1 => Group {
      text: "the small and big {color.join("")} {name}s",
      items: sizes.map(size => Item { adjectives: [size] + color, name }),
    }
    else => Group {
      text: "the red {name}s and the blue ones",
      items: colors.map(own => Item { adjectives: [own], name }),
    }
  }
}

fn ending_of(things: [Thing]) -> Ending {
  Ending { things: things.map(thing => thing.id).sorted() }
}

test "what a list means is acted on or offered" (seed: u32) {
  var rng = random.new(seed)
  for _ in 0..10 {
    things = random_things(edit rng)
    groups = List.filled_by(1 + rng.below(2), _ => random_group(edit rng))
    items = groups.flat_map(group => group.items)
    if not items.all(item => things.any(thing => item.fits(thing))) { continue }

    text = groups.map(group => group.text).join(" and ")
    meant = things.filter(thing => items.any(item => item.fits(thing)))
    expect endings(new_parser(), "take {text}", scene_of(things)).has(ending_of(meant))

    // An exception may leave out more than was meant, but never less.
    spared = endings(new_parser(), "take everything except {text}", scene_of(things))
    expect spared.is_empty()
      or spared.any(ending => not meant.any(thing => ending.things.has(thing.id)))
  }
}
