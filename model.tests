// Compares the parser with a plain model, in small random worlds. A request is made as data and
// then put into words, so the model never parses anything, and it uses none of the package's code.
import random { Rng }
import ./endings { Ending, combinations, endings }
import ./visible { Action, Location, Parser, Relation, Reply, Scene, Thing }
import ./workshop { workshop }
import ./worlds {
  Color, Item, Kind, Noun, ids, maybe_color, of_kind, present, random_kind, random_world,
  world_scene,
}

// A count of 0 means all of them. An exception is a color: "the red one" or "the red ones".
data Request { count: Int, kind: Kind, support: Kind?, excepted: Color?, excepts_many: Bool }

type Expected = things(List<Int>) | question(List<Int>) | problem

fn Request.text(self) -> Text { "take {@phrase()}{@exception()}" }

fn Request.phrase(self) -> Text {
  place = if @support is some(kind) { " on the {kind.text()}" } else { "" }
  "{["all the", "the", "the two", "3"][@count]} {@kind.text(@count != 1)}{place}"
}

fn Request.exception(self) -> Text {
  color = @excepted else return ""
  " except the {color} {if @excepts_many { "ones" } else { "one" }}"
}

// Returns what follows the answers so far, each of which is the ids that were chosen.
fn expected(world: [Item], request: Request, answers: [List<Int>]) -> Expected {
  var fitting = of_kind(world, request.kind), unused = answers
  if request.support is some(kind) {
    var supports = of_kind(world, kind).filter(at => fitting.any(id => world[id].support == at))
    if supports.size > 1 {
      supports = unused.first() else return :question(supports)
      unused = unused[1..]
    }

    fitting.retain(id => supports.has(world[id].support))
  }

  var left = copy fitting
  if request.excepted is some(color) {
    var excepted = fitting.filter(id => world[id].color == color)
    if excepted.is_empty() { return :problem }
    if excepted.size > 1 and not request.excepts_many {
      excepted = unused.first() else return :question(excepted)
      unused = unused[1..]
    }

    left.retain(id => not excepted.has(id))
  }

  if left.is_empty() { return :problem }
  if request.count is 0 or fitting.size == request.count or left.size == request.count {
    return :things(left)
  }

  if left.size < request.count { return :problem }
  :things(unused.first() else return :question(left))
}

// Whether the request fails however its questions are answered.
fn is_hopeless(world: [Item], request: Request, answers: [List<Int>]) -> Bool {
  match expected(world, request, answers) {
    :problem => true
    :things(_) => false
    :question(options) => options.all(id => is_hopeless(world, request, answers + [[id]]))
  }
}

test "quantities, places, exceptions and answers agree with the model" (seed: u32) {
  var rng = random.new(seed)
  for _ in 0..40 {
    world = random_world(edit rng)
    request = Request {
      count: rng.below(4),
      kind: random_kind(edit rng),
      support: if rng.below(3) == 0 { random_kind(edit rng) } else { none },
      excepted: maybe_color(edit rng),
      excepts_many: rng.below(2) == 0,
    }

    follow(world, request, edit rng)
  }
}

fn follow(world: [Item], request: Request, edit rng: Rng) {
  scene = world_scene(world)
  var parser = workshop.parser(), answers = List<List<Int>>()
  var reply = parser.hear(request.text(), scene)
  while reply is :question(question) {
    :question(options) =
      expected(world, request, answers) else panic("{request.text()}: {question.text}")
    expect question.options.filter_map(option => option.id) == ids(options)

    first = rng.below(options.size - question.wanted + 1)
    answers.push(copy options[first..first + question.wanted])
    numbers = List.filled_by(question.wanted, at => "{first + at + 1}")
    reply = parser.hear(numbers.join(" and "), scene)
  }

  match expected(world, request, answers) {
    :things(things) => expect reply == :action(Action { verb: "get", things: ids(things) })
    else => expect reply is :problem(_) and is_hopeless(world, request, answers)
  }
}

fn on_one_of(world: [Item], kind: Kind, supports: [Int]) -> List<Int> {
  of_kind(world, kind).filter(at => supports.has(world[at].support))
}

test "a command with two possible destinations is only acted on if just one fits" (seed: u32) {
  var rng = random.new(seed)
  for _ in 0..40 {
    world = random_world(edit rng)
    (a, b, c) = (random_kind(edit rng), random_kind(edit rng), random_kind(edit rng))

    // Each reading's things, and then its targets.
    readings = [
      (on_one_of(world, a, of_kind(world, b)), of_kind(world, c)),
      (of_kind(world, a), on_one_of(world, b, of_kind(world, c))),
    ].filter(((things, targets)) => not things.is_empty() and not targets.is_empty())

    var parser = workshop.parser()
    reply =
      parser.hear("put the {a.text()} on the {b.text()} on the {c.text()}", world_scene(world))
    [(things, targets), ..] = readings[..] else {
      expect reply is :problem(_)
      continue
    }

    if things.size == 1 and targets.size == 1 and readings.all(other => other == readings[0]) {
      expect reply
        == :action(Action { verb: "put_on", things: ids(things), target: "{targets[0]}" })
    } else {
      expect reply is :question(_)
    }
  }
}

// Every list of things that the model comes to, by any further answers.
fn meanings(world: [Item], request: Request, answers: [List<Int>] = []) -> List<List<Int>> {
  match expected(world, request, answers) {
    :problem => []
    :things(things) => [things]
    :question(options) => {
      // The question about the count is the last, and its answer is the things.
      is_last = expected(world, request, answers + [[]]) == :things([])
      combinations(options, if is_last { request.count } else { 1 })
        .flat_map(answer => meanings(world, request, answers + [answer]))
    }
  }
}

fn moves(world: [Item], things: Request, target: Request) -> Set<Ending> {
  var found = Set<Ending>()
  for destination in meanings(world, target) {
    for named in meanings(world, things) {
      moved = named.filter(id => things.count != 0 or id != destination[0])
      if not moved.is_empty() {
        found.add(Ending { things: ids(moved), target: ids(destination)[0] })
      }
    }
  }

  found
}

test "an exception after the target may be taken from it or from the things" (seed: u32) {
  var rng = random.new(seed)
  for _ in 0..20 {
    world = random_world(edit rng)
    scene = world_scene(world, [Thing { id: "stick", names: ["stick"] }])
    things = Request {
      count: rng.below(3),
      kind: random_kind(edit rng),
      support: if rng.below(4) == 0 { random_kind(edit rng) } else { none },
      excepted: Color.all[rng.below(2)],
      excepts_many: rng.below(2) == 0,
    }

    target = Request { ..things, count: 1, kind: random_kind(edit rng), support: none }
    possible = moves(world, things, Request { ..target, excepted: none })
      .union(moves(world, Request { ..things, excepted: none }, target))
    (verb, end) = [("move", ""), ("push", "with the stick"), ("send", "now")][rng.below(3)]
    start = "{verb} {things.phrase()}"
    rest = "to {target.phrase()}{things.exception()} {end}"
    var parser = workshop.parser()
    expect endings(parser, "{start} {rest}", scene) == possible
    expect endings(parser, "turn {things.phrase()} off{things.exception()}", scene)
      == Set.of(meanings(world, things).map(meant => Ending { things: ids(meant) }))

    _ = parser.hear(start, scene)
    expect endings(parser, rest, scene) == possible
  }
}

// Every way to choose one item from each of the lists.
fn one_of_each(lists: [List<Int>]) -> List<List<Int>> {
  firsts = lists.first() else return [[]]
  var found = List<List<Int>>()
  for rest in one_of_each(lists[1..]) {
    for first in firsts { found.push([first] + rest) }
  }

  found
}

// Every set of things that the request could mean, if "on" and this list come after it.
fn meanings_with_list(world: [Item], request: Request, list: [Kind]) -> List<Set<Int>> {
  var found = List<Set<Int>>()
  most_places = if request.count == 1 { 1 } else { list.size }
  for place_count in 1..=most_places {
    holders: List<List<Int>> = List.filled_by(place_count, position => {
      places = of_kind(world, list[position])
      holding = places.filter(at => not on_one_of(world, request.kind, [at]).is_empty())

      // A place between the first and the last only has to be present.
      if holding.is_empty() and 0 < position < place_count - 1 { places } else { holding }
    })

    for supports in one_of_each(holders) {
      fitting = on_one_of(world, request.kind, supports)
      for things in combinations(
        fitting,
        if request.count == 0 { fitting.size } else { request.count },
      ) {
        for others in one_of_each(list[place_count..].map(kind => of_kind(world, kind))) {
          found.push(Set.of(things + others))
        }
      }
    }
  }

  found
}

fn ending_of(things: [Int]) -> Ending { Ending { things: ids(things).sorted() } }

// Describes one of the items, so that a request is likely to fit.
fn kind_at(world: [Item], at: Int, edit rng: Rng) -> Kind {
  item = world.get(at) else return random_kind(edit rng)
  Kind {
    noun: item.noun,
    color: if rng.below(3) == 0 { none } else { item.color },
    is_small: false,
  }
}

test "a list after a preposition may begin with any number of places" (seed: u32) {
  var rng = random.new(seed)
  for _ in 0..10 {
    world = random_world(edit rng)
    scene = world_scene(world)
    kind = Kind { noun: world[0].noun, color: none, is_small: false }
    alike = of_kind(world, kind)
    list = List.filled_by(2 + rng.below(3), _ => {
      holder = world[alike[rng.below(alike.size)]].support
      kind_at(world, if rng.below(4) == 0 { rng.below(world.size) } else { holder }, edit rng)
    })

    request = Request {
      count: rng.below(3),
      kind,
      support: none,
      excepted: none,
      excepts_many: false,
    }

    separator = [" and ", ", "][rng.below(2)]
    text = "{request.phrase()} on {list.map(item => "the {item.text()}").join(separator)}"
    possible = meanings_with_list(world, request, list)
    expect endings(workshop.parser(), "take {text}", scene)
      == Set.of(possible.map(meant => ending_of(meant.keys())))

    everything = List.filled_by(world.size, at => at)
    rests = possible.map(excepted => everything.filter(at => not excepted.has(at)))
    command = ["take everything", "turn everything off"][rng.below(2)]
    expect endings(workshop.parser(), "{command} except {text}", scene)
      == Set.of(rests.filter(rest => not rest.is_empty()).map(rest => ending_of(rest)))
  }
}

// Lamps of both colors, on any of the world's items.
fn random_lamps(world: [Item], edit rng: Rng, relation: Relation = :on) -> List<Thing> {
  List.filled_by(6, at => Thing {
    id: "lamp {at}",
    names: ["lamp"],
    adjectives: ["{Color.all[rng.below(2)]}"],
    locations: [Location { relation, id: "{rng.below(world.size)}" }],
  })
}

// Each way to say where things are taken from, and where those things are.
const sources: List<(Text, Relation)> = [
  ("from", :on),
  ("from on top of", :on),
  ("off", :on),
  ("off of", :on),
  ("out of", :inside),
  ("from inside", :inside),
  ("from under", :under),
  ("from above", :above),
  ("from behind", :behind),
]

test "a source means the same after an exception as before it" (seed: u32) {
  var rng = random.new(seed)
  for _ in 0..20 {
    world = random_world(edit rng)
    (preposition, relation) = sources[rng.below(sources.size)]
    scene = world_scene(world, random_lamps(world, edit rng, relation))
    places = List.filled_by(1 + rng.below(3), _ => {
      "the {kind_at(world, rng.below(world.size), edit rng).text()}"
    })

    source = "{preposition} {places.join(" and ")}"
    exception = "except {["the red lamp", "a lamp", "the blue lamps", "two lamps"][rng.below(4)]}"
    command = ["take the lamps", "turn the lamps off"][rng.below(2)]

    // Before the exception, the list may go on with things, and after it with more exceptions. Only
    // lamps can be excepted from lamps, so that leaves the readings that take nothing else.
    possible = endings(workshop.parser(), "take the lamps {source} {exception}", scene)
      .filter(ending => ending.things.all(id => id.starts_with("lamp")))
    expect endings(workshop.parser(), "{command} {exception} {source}", scene) == possible
  }
}

test "an empty room between two places changes nothing, and isn't asked about" (seed: u32) {
  var rng = random.new(seed)
  for _ in 0..10 {
    world = random_world(edit rng)
    rooms = List.filled_by(2 + rng.below(3), at => Thing { id: "room {at}", names: ["room"] })

    // Only lamps can be excepted from lamps, so each item of the list is a place.
    scene = world_scene(world, rooms + random_lamps(world, edit rng))
    start = "take the lamps except the ones on the {random_kind(edit rng).text()}"
    end = "and the {random_kind(edit rng).text()}"
    room = ["the room", "two rooms", "the rooms", "one of the rooms"][rng.below(4)]
    var parser = workshop.parser(), other = workshop.parser()
    var reply = parser.hear("{start}, {room} {end}", scene)
    var plain = other.hear("{start} {end}", scene)
    while plain is :question(_) {
      expect reply == plain
      (reply, plain) = (parser.hear("1", scene), other.hear("1", scene))
    }

    expect reply == plain or (reply is :problem(_) and plain is :problem(_))
  }
}

// Every way for "the red and blue boxes on the shelf" to mean some of each on one shelf.
fn meanings_with_one_place(world: [Item], noun: Noun, support: Kind) -> List<List<Int>> {
  boxes = Kind { noun, color: none, is_small: false }
  of_kind(world, support)
    .map(at => on_one_of(world, boxes, [at]))
    .filter(things => Color.all.all(color => things.any(at => world[at].color == color)))
}

test "phrases that share a singular place are all in the same one" (seed: u32) {
  var rng = random.new(seed)
  for _ in 0..10 {
    // Few things hold others, so that several are often in one place.
    var world = random_world(edit rng)
    for edit item in world { item.support %= 3 }
    (noun, support) = (world[world.size - 1].noun, kind_at(world, 0, edit rng))
    text = "the red and blue {noun.plural} on the {support.text()}"
    possible = meanings_with_one_place(world, noun, support)
    scene = world_scene(world)
    expect endings(workshop.parser(), "take {text}", scene) == Set.of(possible.map(ending_of))

    rests = possible.map(excepted => present(world).filter(at => not excepted.has(at)))
    expect endings(workshop.parser(), "take everything except {text}", scene)
      == Set.of(rests.filter(rest => not rest.is_empty()).map(ending_of))
  }
}

test "words that are said to fit nothing don't fit anything when they're said alone" (seed: u32) {
  var rng = random.new(seed)
  for _ in 0..10 {
    world = random_world(edit rng)
    scene = world_scene(world)
    nouns = world[0].noun.plural
    things =
      ["the red and blue {nouns}", "the small and big {nouns}", "the red {nouns}"][rng.below(3)]
    verb = ["take", "take everything except", "move"][rng.below(3)]
    var parser = workshop.parser()
    reply = parser.hear("{verb} {things} on the {random_kind(edit rng).text()}", scene)
    if reply is :problem(:no_such_thing(said)) {
      expect parser.hear("take {said}", scene) is :problem(_)
    }
  }
}

const commands_ending_in_on: List<Text> = [
  "take the things on",
  "take everything except the things that are on top of",
  "put the stick on",
  "put the stick onto",
  "put the stick on top of",
  "sit on",
]

test "an answer that repeats the preposition means no other thing than one without it" (seed: u32) {
  var rng = random.new(seed), parser = Parser<Int>.new()
  for pattern in ["take <things>", "put <things> on|onto <target>", "sit on <thing>"] {
    parser.add(0, pattern)
  }

  parser.add(0, "put <things> on top of <target>")
  for _ in 0..20 {
    world = random_world(edit rng)
    scene = world_scene(world, [Thing { id: "stick", names: ["stick"] }])
    command = commands_ending_in_on[rng.below(commands_ending_in_on.size)]
    if parser.hear("{command} the {world[0].noun}", scene) is not :question(_) { continue }

    var other = copy parser
    answer = "the {world[rng.below(world.size)].color} one"
    plain = other.hear(answer, scene)
    repeating = parser.hear("{["on", "upon", "on top of"][rng.below(3)]} {answer}", scene)
    if plain is not :problem(_) { expect repeating == plain or repeating is :question(_) }
  }
}

const openings: List<Text> = ["take", "put", "give", "open", "move", "drop", "turn", "", "", ""]

const vocabulary: List<Text> = [
  "the box", "the keys", "a shelf", "the red one", "boxes", "shelves", "key", "it", "them", "those",
  "everything", "red", "blue", "small", "the", "all", "both", "any", "two", "one", "1", "2", "last",
  "of", "on", "on", "in", "to", "from", "with", "and", "and", ",", "except", "that is", "please",
]

test "whatever is said while the world changes, an action names only what's present" (seed: u32) {
  var rng = random.new(seed), parser = workshop.parser(), world = random_world(edit rng)
  for _ in 0..200 {
    if rng.below(4) == 0 { world = random_world(edit rng) }
    opening = openings[rng.below(openings.size)]
    rest =
      List.filled_by(1 + rng.below(1 + rng.below(7)), _ => vocabulary[rng.below(vocabulary.size)])
    match parser.hear("{opening} {rest.join(" ")}", world_scene(world)) {
      :action(action) => {
        named = action.things + [action.target, action.tool].filter_map(id => id)
        expect not action.things.is_empty() and parser.question() is none
        expect named.all(id => id.to_int() is some(at) and at < world.size)
      }
      :question(question) => expect parser.question() == question
      :problem(_) | :canceled => {}
    }
  }
}

test "any text gets a reply" (first: Text, second: Text, name: Text) {
  scene = Scene.new([
    Thing { id: "a", names: [name] },
    Thing { id: "b", names: ["box"], adjectives: [name] },
  ]) catch _ {
    return
  }

  var parser = workshop.parser()
  for text in ["take {first}", second, "take a thing", first, "take {name}"] {
    _ = parser.hear(text, scene)
  }
}

const name_words: List<Text> = [
  "thing", "things", "one", "ones", "everything", "all", "both", "two", "2", "the", "a", "that",
  "it", "them", "of", "in", "and", "but", "red", "box",
]

test "a thing can be named and excepted, whatever words its name has" (seed: u32) {
  var rng = random.new(seed)
  for _ in 0..10 {
    name = List.filled_by(1 + rng.below(3), _ => name_words[rng.below(name_words.size)]).join(" ")
    scene = Scene.new([
      Thing { id: "named", names: [name], adjectives: ["old"] },
      Thing { id: "other", names: ["ball"], adjectives: ["old", "red"] },
    ])

    // A bare "it" or "them" is always a pronoun, so that nothing takes the place of a lost thing.
    leads = if name is "it" | "them" or name.starts_with("them ") { ["the"] } else { ["the", ""] }
    said = "{(leads + ["the old"])[rng.below(leads.size + 1)]} {name}"
    for (command, id) in [("take {said}", "named"), ("take all except {said}", "other")] {
      if not endings(workshop.parser(), command, scene).has(Ending { things: [id] }) {
        panic("{command}")
      }
    }
  }
}

// Answers each question about an exception with "any", and each other with this option.
fn after_answers(command: Str, option: Int, scene: Scene) -> Reply<Text> {
  var parser = workshop.parser(), reply = parser.hear(command, scene)
  while reply is :question(question) {
    is_about_number = question.text.contains(`"1"`) or question.text.contains(`"2"`)
    reply = parser.hear(if is_about_number { "any" } else { "{option}" }, scene)
  }

  reply
}

test "\"all but two\" leaves out two more things than \"all\", if the parser chooses" (seed: u32) {
  var rng = random.new(seed)
  for _ in 0..20 {
    var world = random_world(edit rng)
    for edit item in world { item.is_scenery = rng.below(3) == 0 }
    scene = world_scene(world)
    things = ["everything", "the {world[0].noun.plural}"][rng.below(2)]
    (target, tool) = (random_kind(edit rng), random_kind(edit rng))
    (count, option) = (1 + rng.below(2), 1 + rng.below(2))
    (verb, rest) = [
      ("take", ""),
      ("move", "to the {target.text()}"),
      ("push", "to the {target.text()} with the {tool.text()}"),
    ][rng.below(3)]

    :action(whole) = after_answers("{verb} {things} {rest}", option, scene) else continue
    reply = after_answers("{verb} {things} but {count} {rest}", option, scene)
    if whole.things.size > count {
      expect reply is :action(action) and action.things.size == whole.things.size - count
    } else {
      expect reply is :problem(_)
    }
  }
}
