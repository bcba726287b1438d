// Draws what a list means, and then says it with the words that its items share said only once.
// The parser has to act on that meaning, or else offer it.
import random { Rng }
import ./endings { Ending, endings }
import ./things { scene_of }
import ./visible { Location, Parser, Scene, Thing }
import ./workshop { workshop }

const sizes: List<Text> = ["small", "big"]
const colors: List<Text> = ["red", "blue"]

// One name ends in another, so that a name which is cut short still fits something.
const names: List<Text> = ["cup", "egg cup", "plate"]

fn one_of(words: [Text], edit rng: Rng) -> Text { words[rng.below(words.size)] }

fn maybe_one_of(words: [Text], edit rng: Rng) -> List<Text> {
  [one_of(words, edit rng)][..rng.below(2)]
}

fn random_things(edit rng: Rng) -> List<Thing> {
  List.filled_by(6 + rng.below(30), at => Thing {
    id: "{at}",
    names: [one_of(names, edit rng)],
    adjectives: [one_of(sizes, edit rng), one_of(colors, edit rng)],
    locations: [Location { relation: :on, id: "table" }][..rng.below(2)],
  })
}

// An item of a list, with all the words that are meant for it.
data Item {
  adjectives: List<Text>,
  name: Text,
  is_pronoun: Bool = false,
  is_on_table: Bool = false,
}

// Two of every three things have just been spoken of.
fn is_mentioned(thing: Thing) -> Bool { thing.id.to_int() is some(at) and at % 3 > 0 }

fn Item.fits(self, thing: Thing) -> Bool {
  (@name == "thing" or thing.names.has(@name))
    and @adjectives.all(word => thing.adjectives.has(word))
    and (is_mentioned(thing) or not @is_pronoun)
    and not (@is_on_table and thing.locations.is_empty())
}

// Items that are said together, such as "red and blue cups".
data Group { text: Text, items: List<Item> }

fn random_group(edit rng: Rng) -> Group {
  var shuffled = copy names
  rng.shuffle(edit shuffled)
  name = shuffled[0]
  (size, color) = (maybe_one_of(sizes, edit rng), maybe_one_of(colors, edit rng))
  match rng.below(5) {
    0 => Group { text: "{color.join("")} {name}s", items: [Item { adjectives: color, name }] }
    1 => Group {
      text: "small and big {color.join("")} {name}s",
      items: sizes.map(own => Item { adjectives: [own] + color, name }),
    }
    2 => {
      noun = one_of([name, "thing"], edit rng)
      Group {
        text: "{size.join("")} red and blue {noun}s",
        items: colors.map(own => Item { adjectives: size + [own], name: noun }),
      }
    }
    3 => {
      // The first few adjectives are meant for the second name too, and perhaps for the third.
      adjectives = size + color
      shared = copy adjectives[..rng.below(adjectives.size + 1)]
      last = if rng.below(2) == 0 { copy shared } else { [] }
      Group {
        text: "{adjectives.join(" ")} {name}s, {shuffled[1]}s and {shuffled[2]}s",
        items: [
          Item { adjectives, name },
          Item { adjectives: shared, name: shuffled[1] },
          Item { adjectives: last, name: shuffled[2] },
        ],
      }
    }
    else => Group {
      text: "red {name}s and the blue ones",
      items: colors.map(own => Item { adjectives: [own], name }),
    }
  }
}

// "Those" is meant for each item that has no "the", if they all have the same number of adjectives.
fn with_article(group: Group, edit rng: Rng) -> Group {
  is_alike = group.items.all(item => item.adjectives.size == group.items[0].adjectives.size)
  if not is_alike or group.text.contains("the") or rng.below(3) > 0 {
    return Group { ..group, text: "the {group.text}" }
  }

  items = group.items.map(item => Item { ..item, is_pronoun: true })
  Group { text: "those {group.text}", items }
}

// Half of these end with a place, which is meant for the last few groups.
fn random_list(edit rng: Rng) -> Group {
  groups = List.filled_by(1 + rng.below(2), _ => with_article(random_group(edit rng), edit rng))
  first_placed = if rng.below(2) == 0 { rng.below(groups.size) } else { groups.size }
  var items = List<Item>()
  for at, group in groups {
    items.append(group.items.map(item => Item { ..item, is_on_table: at >= first_placed }))
  }

  place = if first_placed < groups.size { " on the table" } else { "" }
  Group { text: groups.map(group => group.text).join(" and ") + place, items }
}

test "what a list means is acted on or offered" (seed: u32) {
  var rng = random.new(seed)
  for _ in 0..10 {
    things = random_things(edit rng)
    list = random_list(edit rng)
    if not list.items.all(item => things.any(thing => item.fits(thing))) { continue }

    scene = scene_of(things + [Thing { id: "table", names: ["table"], is_scenery: true }])
    var parser = workshop.parser()
    parser.mention(things.filter(is_mentioned).map(thing => thing.id), scene)
    meant = things.filter(thing => list.items.any(item => item.fits(thing))).map(thing => thing.id)
    expect endings(parser, "take {list.text}", scene).has(Ending { things: meant.sorted() })

    // An exception may leave out more than was meant, but never less.
    spared = endings(parser, "take everything except {list.text}", scene)
    expect spared.is_empty() or spared.any(ending => not meant.any(id => ending.things.has(id)))
  }
}

// Follows every answer, and expects each wording that's asked about to have been in the last one
// that was chosen.
fn check_wordings(parser: Parser<Text>, chosen: Text?, scene: Scene) {
  question = parser.question() else return
  for at, option in question.options {
    wording = if option.id is none { option.text } else { chosen }
    if option.id is none and chosen is some(earlier) {
      // "Anywhere" only tells an option from the others of its own question.
      readings = option.text.replace(" (anywhere)", "").split_text(" / ")
      expect readings.all(reading => earlier.replace(" (anywhere)", "").contains(reading))
    }

    var next = copy parser
    if next.hear("{at + 1}", scene) is :question(_) { check_wordings(next, wording, scene) }
  }
}

test "no reading turns up after I've chosen an option that didn't show it" (seed: u32) {
  var rng = random.new(seed), parser = workshop.parser()
  scene = scene_of(random_things(edit rng) + [Thing { id: "table", names: ["table"] }])
  list = with_article(random_group(edit rng), edit rng)
  _ = parser.hear("take a small red plate, {list.text} on the table", scene)
  check_wordings(parser, none, scene)
}

test "an option only takes things from off the table if it says that it will" (seed: u32) {
  var rng = random.new(seed), parser = workshop.parser()
  things = random_things(edit rng)
  scene = scene_of(things + [Thing { id: "table", names: ["table"] }])
  var nouns = copy names
  rng.shuffle(edit nouns)
  nouns.truncate(2 + rng.below(2))

  // No two items are of the same things, so each can be checked alone.
  items = nouns.map(name => Item { adjectives: maybe_one_of(sizes, edit rng), name })
  texts = items.map(item => "the {(item.adjectives + [item.name]).join(" ")}s")
  :question(question) = parser.hear("take {texts.join(" and ")} on the table", scene) else return
  for at, option in question.options {
    var next = copy parser
    :action(action) = next.hear("{at + 1}", scene) else panic("a plural needs no question")
    for position, item in items {
      text = texts[position]
      taken = things.filter(thing => item.fits(thing) and action.things.has(thing.id))
      if option.text.contains("{text} (on the table)") {
        expect taken.all(thing => not thing.locations.is_empty())
        continue
      }

      is_in_question = question.options.any(other => other.text.contains("{text} (on the table)"))
      expect option.text.contains("{text} (anywhere)") == is_in_question
      expect taken.size == things.count(thing => item.fits(thing))
    }
  }
}
