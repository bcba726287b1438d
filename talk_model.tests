// Compares whole conversations with a plain model, while the world changes between utterances.
// What's said is made as data and then put into words, and the model uses none of the package's
// code.
import random { Rng }
import ./visible { Parser, Reply }
import ./worlds {
  Color, Item, Kind, ids, of_kind, present, random_kind, random_traits, random_world, world_scene,
}

// A slot, with the word before it, and the traits that it names if the patterns have any.
table Role | opening: Str | traits: Str {
  things   | ""           | "light"
  thing    | ""           | "hollow"
  target   | "to "        | "hollow|light"
  tool     | "with "      | "sharp|hollow"
}

// A verb is a position in this list.
const verbs: List<(Text, List<Role>)> = [
  ("take", [:things]),
  ("move", [:things, :target]),
  ("push", [:things, :target, :tool]),
  ("open", [:thing, :tool]),
  ("point", [:target]),
  ("dig", [:tool]),
  ("wait", []),
]

fn new_parser(has_traits: Bool) -> Parser<Int> {
  var parser = Parser<Int>.new()
  for verb, (word, roles) in verbs {
    parts = [word] + roles.map(role => {
      if has_traits { "{role.opening}<{role}:{role.traits}>" } else { "{role.opening}<{role}>" }
    })

    parser.add(verb, parts.join(" ")) catch e { panic("{e}") }
  }

  parser
}

// `turned` is an "it" that means these things, which were the last action's target or tool.
type Head = kind(Kind) | color(Color) | pronoun | turned(List<Int>) | anything

// A count of 0 means all of them.
data Phrase { count: Int, head: Head }

data Slot { phrase: Phrase, support: Phrase?, excepted: Phrase? }

// It's unfinished if it has fewer slots than its verb.
data Command { verb: Int, slots: List<Slot> }

fn Phrase.text(self) -> Text {
  lead = ["the", "the", "two"][@count]
  match @head {
    :kind(kind) => "{lead} {kind.text(@count != 1)}"
    :color(color) => "{lead} {color} {if @count == 1 { "one" } else { "ones" }}"
    :pronoun | :turned(_) => ["them", "it", "two of them"][@count]
    :anything => ["everything", "a thing", "two things"][@count]
  }
}

fn Slot.text(self) -> Text {
  support = @support.map(phrase => " on {phrase.text()}") else ""
  excepted = @excepted.map(phrase => " except {phrase.text()}") else ""
  "{@phrase.text()}{support}{excepted}"
}

fn Slot.excepts_a_number(self) -> Bool {
  @excepted is some(phrase) and phrase.head == :anything and phrase.count > 0
}

fn Slot.has_pronoun(self) -> Bool {
  @phrase.head is :pronoun | :turned(_) or @support?.head == :pronoun or @excepted?.head == :pronoun
}

fn Command.roles(self) -> List<Role> { verbs[@verb].1 }

// The words for its slots from this one on.
fn Command.slots_text(self, start: Int) -> Text {
  roles = @roles()
  List.filled_by(@slots.size, at => roles[at].opening + @slots[at].text())[start..].join(" ")
}

// Which of a command's phrases a question is about.
type Part = phrase | support | excepted
data Spot { role: Role, part: Part }

data Ask { spot: Spot, wanted: Int, options: List<Int>, must_suit: Bool = false }

// All that's known when a command or an answer is worked out.
data View {
  world: List<Item>,
  has_traits: Bool,
  focus: List<Int>,
  chosen: Map<Spot, List<Int>> = Map(),
  is_answer: Bool = false,
}

type Refusal = gone(List<Int>) | several | unsuitable(List<Int>) | other

type Expected =
  // The verb, things, target, tool and what's skipped.
  | action(Int, List<Int>, List<Int>, List<Int>, List<Int>)
  | question(Int, List<Int>)  // How many are wanted, and the options.
  | refusal(Refusal)
  | canceled

fn View.fitting(self, phrase: Phrase) -> List<Int> {
  match phrase.head {
    :kind(kind) => of_kind(@world, kind)
    :color(color) => present(@world).filter(at => @world[at].color == color)
    :pronoun => present(@world).filter(at => @focus.has(at))
    :turned(stand_ins) => present(@world).filter(at => stand_ins.has(at))
    :anything => present(@world)
  }
}

fn View.check_focus(self) fails Refusal {
  if @focus.is_empty() { fail :other }
  gone = @focus.filter(at => not @world[at].is_present)
  if not gone.is_empty() { fail :gone(gone.sorted()) }
}

fn View.check_pronouns(self, command: Command) fails Refusal {
  gone = command.slots.flat_map(slot => {
    :turned(stand_ins) = slot.phrase.head else return []
    stand_ins.filter(at => not @world[at].is_present)
  })

  if not gone.is_empty() { fail :gone(Set.of(gone).keys().sorted()) }
  if command.slots.any(slot => slot.has_pronoun()) { @check_focus() }
}

fn View.does_focus_suit(self, role: Role) -> Bool { @focus.any(at => @suits(at, role)) }

// Applies a count. Until its question is answered, a phrase stands for all that it might mean.
fn View.count_out(
  self,
  spot: Spot,
  count: Int,
  fitting: [Int],
  left: [Int],
  edit asks: List<Ask>,
) -> List<Int> fails Refusal {
  if left.is_empty() { fail :other }
  if @chosen.get(spot) is some(chosen) {
    return if chosen.all(at => left.has(at)) { chosen } else { fail :other }
  }

  if count == 0 or fitting.size == count { return left }
  if left.size < count { fail :other }
  if left.size > count { asks.push(Ask { spot, wanted: count, options: left }) }
  left
}

fn View.fill(self, role: Role, slot: Slot, among: [Int], edit asks: List<Ask>) -> List<Int>
    fails Refusal {
  var fitting = @fitting(slot.phrase).filter(at => among.has(at))
  if slot.support is some(phrase) {
    holders =
      @fitting(phrase).filter(at => phrase.count > 1 or fitting.any(id => @world[id].support == at))
    meant = @count_out(Spot { role, part: :support }, phrase.count, holders, holders, edit asks)
    fitting.retain(at => meant.has(@world[at].support))
  }

  var left = copy fitting
  if slot.excepted is some(phrase) {
    described = @fitting(phrase).filter(at => fitting.has(at))
    spot = Spot { role, part: :excepted }
    meant = @count_out(spot, phrase.count, described, described, edit asks)
    if asks.is_empty() or @is_answer { left.retain(at => not meant.has(at)) }
  }

  @count_out(Spot { role, part: :phrase }, slot.phrase.count, fitting, left, edit asks)
}

// The things in each slot, and the first question.
data Outcome { filled: Map<Role, List<Int>> = Map(), skipped: List<Int> = [], ask: Ask? = none }

fn View.suits(self, at: Int, role: Role) -> Bool {
  not @has_traits or role.traits.split('|').any(name => @world[at].traits.any(own => own == name))
}

// Refuses a slot in which too few things suit, leaving aside what's sure to be excepted.
fn View.check_traits(self, role: Role, slot: Slot, meant: [Int], asks: [Ask]) fails Refusal {
  var left = copy meant, needed = max(slot.phrase.count, 1)
  if asks.is_empty() and slot.phrase.count > 0 { needed = meant.size }
  if slot.excepted is some(phrase) and asks.first() is some(first) and first.spot.part != :phrase {
    needed = 1
    match asks.first_where(ask => ask.spot.part == :excepted) {
      none => {
        excepted = @chosen.get(Spot { role, part: :excepted }) else @fitting(phrase)
        left.retain(at => not excepted.has(at))
      }
      some(ask) => if slot.excepts_a_number()
          and ask.options.count(at => @suits(at, role)) <= ask.wanted {
        left.retain(at => not @suits(at, role))
      }
    }
  } else if @chosen.has(Spot { role, part: :phrase }) {
    needed = meant.size
  }

  unsuitable = left.filter(at => not @suits(at, role))
  if not unsuitable.is_empty() and left.size - unsuitable.size < needed {
    fail :unsuitable(unsuitable.sorted())
  }
}

fn View.offer(self, ask: Ask) -> Ask fails Refusal {
  unsuitable = ask.options.filter(
    at => ask.must_suit and @world[at].is_present and not @suits(at, ask.spot.role)
  )
  options = ask.options.filter(at => not unsuitable.has(at))
  if options.size < ask.wanted { fail :unsuitable(unsuitable.sorted()) }
  Ask { ..ask, options }
}

// Returns the slot's first question.
fn View.apply_traits(self, role: Role, slot: Slot, meant: [Int], asks: [Ask]) -> Ask?
    fails Refusal {
  @check_traits(role, slot, meant, asks)
  ask = try asks.first()
  must_suit = ask.spot.part == :phrase or (ask.spot.part == :excepted and slot.excepts_a_number())
  @offer(Ask { ..ask, must_suit })
}

fn View.fill_slot(self, role: Role, slot: Slot, spared: [Int], edit asks: List<Ask>) -> List<Int>
    fails Refusal {
  var meant = @fill(role, slot, present(@world), edit asks)
  if slot.phrase.count == 0 {
    if role is :things | :thing { meant.retain(at => not spared.has(at)) }
    if slot.phrase.head == :anything { meant.retain(at => not @world[at].is_scenery) }
  }

  if meant.is_empty() { fail :other }
  is_counted = slot.phrase.count > 1 and slot.excepted is none
  if role != :things and (is_counted or (asks.is_empty() and meant.size > 1)) { fail :several }
  meant
}

fn View.is_target_or_tool(self, at: Int, command: Command) -> Bool {
  for position, role in command.roles() {
    var asks = List<Ask>()
    meant = @fill_slot(role, command.slots[position], [], edit asks) catch _ { continue }
    if role is :target | :tool and asks.is_empty() and meant == [at] { return true }
  }

  false
}

fn View.work_out(self, command: Command) -> Outcome fails Refusal {
  @check_pronouns(command)
  for at, slot in command.slots {
    if slot.phrase.head is :turned(_) and @does_focus_suit(command.roles()[at]) { fail :other }
  }

  var outcome = Outcome {}, spared = List<Int>(), refusal: Refusal? = none
  for role in [Role.target, :tool, :things, :thing] {
    slot = command.slots.get(command.roles().find(role) else continue) else continue
    var asks = List<Ask>()
    meant = @fill_slot(role, slot, spared, edit asks)
    if asks.is_empty() { spared.extend(meant) }
    ask = @apply_traits(role, slot, meant, asks) catch own {
      refusal = refusal else own
      continue
    }

    // Questions come in the order things, target, tool, unless the things except only a number.
    outcome.ask = if role == :tool or (role != :target and slot.excepts_a_number()) {
      outcome.ask else ask
    } else {
      ask else outcome.ask
    }

    outcome.filled[if role == :thing { :things } else { role }] =
      meant.filter(at => @suits(at, role)).sorted()
    outcome.skipped.append(meant.filter(at => not @suits(at, role)).sorted())
  }

  if refusal is some(first) { fail first }
  outcome
}

// A command that's waiting for an answer, or for its rest if there's no `ask`.
data Open {
  command: Command,
  focus: List<Int>,
  stand_ins: List<Int>,
  chosen: Map<Spot, List<Int>>,
  ask: Ask?,
}

// The stand-ins are the last action's target and tool.
data Model {
  world: List<Item>,
  has_traits: Bool,
  focus: List<Int> = [],
  stand_ins: List<Int> = [],
  open: Open? = none,
}

fn Model.view(self, open: Open) -> View {
  View { world: @world, has_traits: @has_traits, focus: open.focus, chosen: open.chosen }
}

// Turns each bare "it" in the slots from this one on, if only a stand-in suits.
fn Model.turn(self, take open: Open, start: Int) -> Open {
  view = @view(open)
  roles = open.command.roles()
  for at in start..open.command.slots.size {
    slot = open.command.slots[at]
    is_bare_it = slot.phrase == Phrase { count: 1, head: :pronoun } and slot.support is none
    suitable = present(@world).filter(id => open.stand_ins.has(id) and view.suits(id, roles[at]))
    if is_bare_it and not view.does_focus_suit(roles[at]) and not suitable.is_empty() {
      open.command.slots[at].phrase.head = :turned(suitable)
    }
  }

  open
}

fn Model.attempt(edit self, open: Open) -> Expected fails Refusal {
  outcome = @view(open).work_out(open.command)
  if open.command.slots.size < open.command.roles().size {
    @open = Open { ..open, ask: none }
    return :question(1, [])
  }

  if outcome.ask is some(ask) {
    @open = Open { ..open, ask }
    return :question(ask.wanted, ask.options)
  }

  @open = none
  things = outcome.filled.get(:things) else []
  (target, tool) = (outcome.filled.get(:target), outcome.filled.get(:tool))
  @focus = outcome.filled.get(:things) else target else tool else @focus
  if not open.command.slots.is_empty() { @stand_ins = (target else []) + (tool else []) }
  :action(open.command.verb, things, target else [], tool else [], outcome.skipped)
}

fn Model.command(edit self, command: Command) -> Expected fails Refusal {
  @open = none
  open = Open { command, focus: @focus, stand_ins: @stand_ins, chosen: Map(), ask: none }
  @attempt(@turn(open, 0))
}

fn Model.choose(edit self, take open: Open, ask: Ask, chosen: [Int]) -> Expected fails Refusal {
  if chosen.size < ask.wanted { fail :other }
  if chosen.size > ask.wanted and ask.wanted > 1 { return @narrow(open, ask, chosen) }
  open.chosen[ask.spot] = chosen
  @attempt(open) catch refusal {
    if refusal != :several { @open = none }
    fail refusal
  }
}

fn Model.narrow(edit self, open: Open, ask: Ask, options: [Int]) -> Expected fails Refusal {
  if options.size < ask.wanted { fail :other }
  next = @view(open).offer(Ask { ..ask, options })
  @open = Open { ..open, ask: next }
  :question(ask.wanted, next.options)
}

fn Model.describe(edit self, open: Open, ask: Ask, slots: [Slot]) -> Expected fails Refusal {
  view = View { ..@view(open), chosen: Map(), is_answer: true }
  if slots.any(slot => slot.has_pronoun()) { view.check_focus() }
  var meanings = List<List<Int>>(), is_certain = true
  for slot in slots {
    var asks = List<Ask>()
    meanings.push_unique(view.fill(:things, slot, ask.options, edit asks) catch _ { continue })
    if not asks.is_empty() { is_certain = false }
  }

  if meanings.size == 1 and is_certain { return @choose(open, ask, meanings[0]) }
  @narrow(open, ask, ask.options.filter(at => meanings.any(meant => meant.has(at))))
}

fn random_phrase(world: [Item], counts: [Int], edit rng: Rng) -> Phrase {
  item = world[rng.below(world.size)]
  head: Head = match rng.below(12) {
    0 | 1 => :pronoun
    2 => :anything
    3 => :kind(random_kind(edit rng))
    4 | 5 | 6 => :color(item.color)
    7 | 8 => :kind(Kind { noun: item.noun, color: item.color, is_small: item.is_small })
    else => :kind(Kind { noun: item.noun, color: none, is_small: false })
  }

  Phrase { count: counts[rng.below(counts.size)], head }
}

// Only the things get an exception. One at the end has two readings, which model.tests covers.
fn random_slot(world: [Item], role: Role, edit rng: Rng) -> Slot {
  counts: List<Int> = if role == :things { [0, 0, 1, 1, 2] } else { [0, 2] + List.filled(18, 1) }
  has_exception = role is :things | :thing and rng.below(4) == 0
  Slot {
    phrase: random_phrase(world, counts, edit rng),
    support: if rng.below(5) == 0 { random_phrase(world, [0, 1, 1, 2], edit rng) } else { none },
    excepted: if has_exception { random_phrase(world, [0, 1, 1, 2], edit rng) } else { none },
  }
}

// Adds at least one slot, if there's one to add, and usually all of them.
fn extended(take command: Command, world: [Item], edit rng: Rng) -> Command {
  for role in command.roles()[command.slots.size..] {
    command.slots.push(random_slot(world, role, edit rng))
    if rng.below(6) == 0 { break }
  }

  command
}

// An utterance, as the model sees it.
type Move =
  | command(Command)
  | rest(Command)
  | numbers(List<Int>)
  | description(List<Slot>, Text)  // What an answer in words may mean, and its words.
  | any
  | yes
  | cancel
  | nonsense

fn random_move(model: Model, edit rng: Rng) -> Move {
  open = model.open else return random_command(model.world, edit rng)
  match rng.below(12) {
    0 => random_command(model.world, edit rng)
    1 => if rng.below(2) == 0 { :cancel } else { :nonsense }
    else => match open.ask {
      some(ask) => random_answer(model.world, ask, edit rng)
      none => :rest(extended(open.command, model.world, edit rng))
    }
  }
}

fn random_command(world: [Item], edit rng: Rng) -> Move {
  :command(extended(Command { verb: rng.below(verbs.size), slots: [] }, world, edit rng))
}

// The words are mostly those of an option, as it is now.
fn random_description(world: [Item], ask: Ask, edit rng: Rng) -> Move {
  options = if rng.below(5) == 0 { copy world } else { ask.options.map(at => world[at]) }
  phrase = random_phrase(options, [0, 1, 1, 2], edit rng)
  color = options[rng.below(options.size)].color
  support = random_phrase(world, [0, 1, 1], edit rng)

  // A short answer with no noun is singular if the question is.
  count = if ask.wanted == 1 { 1 } else { 0 }
  bare = Slot { phrase: Phrase { count, head: :anything }, support: none, excepted: none }
  (slot, text) = match rng.below(8) {
    0 => (Slot { ..bare, phrase: Phrase { count, head: :color(color) } }, "{color}")
    1 => (Slot { ..bare, support }, "on {support.text()}")
    2 => (Slot { ..bare, excepted: phrase }, "not {phrase.text()}")
    3 => (Slot { ..bare, phrase: Phrase { count: 0, head: :anything } }, "all")
    4 => (Slot { ..bare, phrase: Phrase { count: 2, head: :anything } }, "both")
    else => {
      full = random_slot(options, :things, edit rng)
      echo = if rng.below(2) == 0 { ask.spot.role.opening } else { "" }
      (full, "{echo}{full.text()}")
    }
  }

  // After "on" or "to", the "on" of "on the key" may only repeat that word.
  is_echo = text.starts_with("on ") and (ask.spot.part == :support or ask.spot.role == :target)
  :description(if is_echo { [slot, Slot { ..bare, phrase: support }] } else { [slot] }, text)
}

fn random_answer(world: [Item], ask: Ask, edit rng: Rng) -> Move {
  if rng.below(if ask.options.size == ask.wanted { 2 } else { 12 }) == 0 { return :yes }
  if rng.below(3) > 0 { return random_description(world, ask, edit rng) }
  if rng.below(4) == 0 { return :any }

  // One of these numbers isn't an option's.
  var numbers = List.filled_by(ask.options.size + 1, at => at + 1)
  rng.shuffle(edit numbers)
  :numbers(
    numbers.first_items(if rng.below(4) == 0 { 1 + rng.below(3) } else { ask.wanted }).sorted()
  )
}

fn Move.text(self, model: Model) -> Text {
  match self {
    :command(command) => "{verbs[command.verb].0} {command.slots_text(0)}"
    :rest(command) => command.slots_text(model.open?.command.slots.size else panic("it's open"))
    :numbers(numbers) => ids(numbers).join(" and ")
    :description(_, text) => text
    :any => "any"
    :yes => "yes"
    :cancel => "never mind"
    :nonsense => "of course"  // A word such as "what" could be the name of a thing.
  }
}

fn Model.hear(edit self, move: Move) -> Expected fails Refusal {
  if move is :command(command) { return @command(command) }
  open = copy @open else panic("only a command is said with no question open")
  if move != :cancel {
    @view(open).check_pronouns(open.command) catch refusal {
      @open = none
      fail refusal
    }
  }

  if move != :cancel
      and open.ask is some(ask)
      and not ask.options.any(at => @world[at].is_present) {
    @open = none
    fail :gone(ask.options.sorted())
  }

  match (move, open.ask) {
    (:rest(command), _) => @attempt(@turn(Open { ..open, command }, open.command.slots.size))
    (:numbers(numbers), some(ask)) => {
      @choose(open, ask, numbers.map(number => ask.options.get(number - 1) else fail Refusal.other))
    }
    (:description(slots, _), some(ask)) => @describe(open, ask, slots)
    (:any, some(ask)) => {
      view = @view(open)
      options = ask.options.filter(at => @world[at].is_present).sorted_by(at => {
        is_unsuitable = ask.must_suit and not view.suits(at, ask.spot.role)
        (is_unsuitable, view.is_target_or_tool(at, open.command), @world[at].is_scenery)
      })

      @choose(open, ask, options.first_items(ask.wanted))
    }
    (:yes, some(ask)) if ask.options.size == ask.wanted => @choose(open, ask, ask.options)
    (:cancel, _) => {
      @open = none
      :canceled
    }
    else => fail :other
  }
}

fn position(id: Str) -> Int { id.to_int() else panic("every id is a position") }

fn observed(reply: Reply<Int>) -> Expected {
  match reply {
    :action(action) => :action(
      action.verb,
      action.things.map(id => position(id)).sorted(),
      [action.target].filter_map(id => position(try id)),
      [action.tool].filter_map(id => position(try id)),
      action.skipped.map(id => position(id)).sorted(),
    )
    :question(question) =>
      :question(question.wanted, question.options.map(option => position(option.id else "")))
    :problem(:gone(things)) => :refusal(:gone(things.map(thing => position(thing.id)).sorted()))
    :problem(:unsuitable(things, _)) =>
      :refusal(:unsuitable(things.map(thing => position(thing.id)).sorted()))
    :problem(:only_one(_)) => :refusal(:several)
    :problem(_) => :refusal(:other)
    :canceled => :canceled
  }
}

fn change(edit world: List<Item>, edit rng: Rng) {
  size = world.size
  edit item = world[rng.below(size)]
  match rng.below(5) {
    0 | 1 => item.is_present = not item.is_present
    2 => item.support = rng.below(size)
    3 => item.color = Color.all[rng.below(2)]
    else => item.is_scenery = not item.is_scenery
  }
}

test "a conversation agrees with the model, while the world changes" (seed: u32) {
  converse(seed, has_traits: false)
}

test "a conversation with traits agrees with the model, while those change too" (seed: u32) {
  converse(seed, has_traits: true)
}

test "a conversation that keeps saying \"it\" agrees with the model" (seed: u32) {
  converse(seed, has_traits: true, is_terse: true)
}

// Puts "it" in half of the slots that have just been said, and makes the others short, so that
// actions come often enough for "it" to turn.
fn shorten(edit command: Command, start: Int, edit rng: Rng) {
  for edit slot in command.slots[start..] {
    head: Head = if rng.below(2) == 0 { :pronoun } else { :anything }
    slot = Slot { phrase: Phrase { count: 1, head }, support: none, excepted: none }
  }
}

fn converse(seed: u32, has_traits: Bool, is_terse: Bool = false) {
  var rng = random.new(seed), parser = new_parser(has_traits)
  var model = Model { world: random_world(edit rng), has_traits }
  for edit item in model.world { item.traits = random_traits(edit rng) }
  for _ in 0..if is_terse { 400 } else { 100 } {
    if rng.below(3) == 0 { change(edit model.world, edit rng) }
    if rng.below(3) == 0 {
      model.world[rng.below(model.world.size)].traits = random_traits(edit rng)
    }

    // Few things suit, and that keeps changing, often while a question is open.
    if is_terse and rng.below(2) == 0 {
      for edit item in model.world {
        item.traits = random_traits(edit rng).filter(_ => rng.below(2) == 0)
        item.is_present = rng.below(8) > 0
      }
    }

    world = copy model.world

    // Single changes seldom take away all of a question's things. They're back after this turn.
    if model.open?.ask is some(ask) and rng.below(20) == 0 {
      for at in ask.options { model.world[at].is_present = false }
    }

    scene = world_scene(model.world)
    if rng.below(10) == 0 {
      model.focus = [rng.below(model.world.size)]
      model.stand_ins.clear()
      parser.mention(ids(model.focus), scene)
    }

    var move = random_move(model, edit rng)
    if is_terse and edit move is :command(command) { shorten(edit command, 0, edit rng) }
    if is_terse and model.open is some(open) and edit move is :rest(command) {
      shorten(edit command, open.command.slots.size, edit rng)
    }

    text = move.text(model)
    expected = model.hear(move) catch refusal { Expected.refusal(refusal) }
    reply = parser.hear(text, scene)
    expect "{text}: {observed(reply)}" == "{text}: {expected}"
    expect "{text}: {parser.question() is none}" == "{text}: {model.open is none}"
    if reply is :question(question) { expect parser.question() == question }
    model.world = world
  }
}
