// Reads short answers to questions, such as "the red one", "both" or "2".
import ./decide { Query }
import ./decisions
import ./middles
import ./option_numbers
import ./patterns { Role }
import ./phrases { Phrase }
import ./problems { Problem }
import ./readings { Reading }
import ./resolve { Choices, Context, Doubt, Focus, Scope }
import ./rules
import ./scene { Relation, Scene }
import ./selections { Reader, Selection }
import ./suiting
import ./words { Term }

// `narrowed` holds the options that an answer which is itself ambiguous might mean.
type Answer = chosen(Set<Text>) | narrowed(Set<Text>)

// The command with an answer worked into it, or else the same question with fewer options.
pub type Progress = answered(List<Reading>) | narrowed(Query)

pub fn is_cancel(said: [Text]) -> Bool {
  said.join(" ") is "cancel" | "never mind" | "nevermind" | "no" | "neither" | "none" | "nothing"
}

// Returns none if the words don't answer the query.
pub fn apply(query: Query, reader: Reader, focus: Focus) -> Progress? fails Problem {
  claim if succeeds and result is some(:answered(command)) { decisions.completes(command, query) }
  claim if succeeds and result is some(:narrowed(next)) { decisions.narrows(next, query) }

  match query {
    :rest(unfinished) => {
      continued = readings.read_rest(unfinished, reader)
      if continued.is_empty() { none } else { :answered(continued) }
    }
    :which_meaning(meanings) => {
      [at] = (try option_numbers.read_positions(reader.said, meanings.size))[..] else return none
      :answered(meanings[at].readings)
    }
    :which_things(role, doubt, asked) => {
      match try read_answer(reader, doubt, asked[0], role, focus) {
        :chosen(ids) => :answered(asked.map(reading => reading.choosing(role, doubt.at, ids)))
        :narrowed(options) => {
          // Some of them may have stopped suiting since they were offered.
          next = suiting.withhold(Doubt { ..doubt, options }, reader.scene)
          :narrowed(:which_things(role, next, asked))
        }
      }
    }
  }
}

// Returns none if the words don't pick from the options. The doubt is about this slot of `asked`.
fn read_answer(reader: Reader, doubt: Doubt, asked: Reading, role: Role, focus: Focus) -> Answer?
    fails Problem {
  claim if succeeds and result is some(:chosen(ids)) { decisions.picks_from(ids, doubt) }
  claim if succeeds and result is some(:narrowed(ids)) {
    every id in ids { doubt.options.has(id) }
  }

  echoes = asked.words_before(role, doubt.at)
  (choosing, left) = try read_ruling_out(reader, doubt, echoes, focus)
  found = read_yes(choosing, doubt, left)
    else read_any(choosing, doubt, left, asked, focus)
    else read_named(choosing, doubt, left, echoes, focus)
  answer = try found

  // "Both" may answer a question about one thing, but a number in the command has to be met.
  match answer {
    :chosen(ids) | :narrowed(ids) if ids.size < doubt.wanted => fail :wrong_count(doubt.wanted)
    :chosen(ids) if ids.size > doubt.wanted and doubt.wanted > 1 => Answer.narrowed(ids)
    else => answer
  }
}

// Returns the words that choose, and the options that they choose among. In "not the red one, the
// blue one", those are what follows the comma and what isn't red. Returns none if the words before
// such a comma mean no option, or if several parts follow it.
fn read_ruling_out(
  reader: Reader,
  doubt: Doubt,
  echoes: [Term],
  focus: Focus,
) -> (Reader, Set<Text>)? fails Problem {
  claim if succeeds and result is some((_, left)) {
    every id in left { doubt.options.has(id) }
  }

  said = reader.said
  comma = said.find(",") else said.size
  if said.first() != "not"
      or comma >= said.size - 1
      or is_one_part(reader.over(said[1..]), doubt, focus) {
    return (reader, doubt.options)
  }

  (refusing, choosing) = (reader.over(said[1..comma]), reader.over(said[comma + 1..]))
  if not is_one_part(choosing, doubt, focus) { return none }
  refused = match try read_named(refusing, doubt, doubt.options, echoes, focus) {
    :chosen(ids) | :narrowed(ids) => ids
  }

  (choosing, doubt.options.filter(id => not refused.has(id)))
}

// A comma or "and" doesn't part the words for one option, as in "the big, red one". It does part
// adjectives that have nothing to hold them together, as in "big, red".
fn is_one_part(take reader: Reader, doubt: Doubt, focus: Focus) -> Bool fails Problem {
  if not reader.said.any(words.is_separator) { return true }
  choices = Choices()
  context = Context { scene: reader.scene, focus, choices }
  reader.selections(0, reader.said.size, :among_others).any(selection => {
    [phrase] = selection.phrases()[..] else return false
    is_loose = phrase.lead.is_empty()
      and phrase.head == :unsaid
      and context.scene.name_start(phrase.description) is none
    not is_loose
      and not phrase.has_place_list()
      and resolve.matching(phrase, context).has_any(doubt.options)
  })
}

fn read_yes(reader: Reader, doubt: Doubt, left: Set<Text>) -> Answer? {
  if reader.said == ["yes"] and left.size == doubt.wanted { :chosen(left) } else { none }
}

// Reads "any", "either one" or "any two of them", which leave the choice to the parser.
fn read_any(
  reader: Reader,
  doubt: Doubt,
  left: Set<Text>,
  asked: Reading,
  focus: Focus,
) -> Answer? {
  first = try reader.said.first()
  if first is not "any" | "either" | "whichever" { return none }
  var rest = reader.said[1..]
  if words.leading_number(rest) is some(number) and number.value == doubt.wanted {
    rest = rest[number.word_count..]
  }

  if not rest.is_empty() and rest != ["of", "them"] { return none }

  // In "all but one", it would do nothing to except a thing that's left out anyway.
  spared = asked.spared(reader.scene, focus)
  present = left.keys().filter(id => reader.scene.entries.has(id))
  best_first = present.sorted_by(id => {
    is_scenery = reader.scene.entries.get(id)?.is_scenery == true
    (reader.scene.is_unsuitable(id, doubt.traits), spared.has(id), is_scenery)
  })

  :chosen(Set.of(best_first.first_items(doubt.wanted)))
}

// Reads words that name some of the options that are left. Those keep the numbers that they were
// offered with.
fn read_named(
  reader: Reader,
  doubt: Doubt,
  left: Set<Text>,
  echoes: [Term],
  focus: Focus,
) -> Answer? fails Problem {
  claim if succeeds and result is some(:chosen(ids) | :narrowed(ids)) {
    every id in ids { left.has(id) }
  }

  ids = option_numbers.read_options(reader.said, doubt, reader.scene)
    else return read_description(reader, doubt, left, echoes, focus)
  if left.has_all(ids) { :chosen(ids) } else { none }
}

// One way to read an answer. Each phrase that's an option's number has that option as its choice.
data AnswerReading { selection: Selection, choices: Choices }

// `echoes` are the command's words before the phrase, which people repeat: "Put it on the shelf."
// "Which?" "On the top one."
fn read_description(
  reader: Reader,
  doubt: Doubt,
  left: Set<Text>,
  echoes: [Term],
  focus: Focus,
) -> Answer? fails Problem {
  claim if succeeds and result is some(:chosen(ids) | :narrowed(ids)) {
    every id in ids { left.has(id) }
  }

  // What the words choose fits all of them, and isn't what they rule out.
  claim if succeeds and result is some(:chosen(ids)) {
    any reading in answer_readings(reader, doubt, echoes) {
      every id in ids { is_meant(id, reading, reader.scene, focus) }
    }
  }

  // Nor is anything offered again that they rule out, or a later "any" could choose it.
  claim if succeeds and result is some(:narrowed(ids)) {
    every id in ids {
      any reading in answer_readings(reader, doubt, echoes) {
        is_meant(id, reading, reader.scene, focus)
      }
    }
  }

  var meanings = List<Set<Text>>(), doubts = List<Doubt>(), passed_over: Problem? = none
  scope = Scope.offered(left)
  for reading in answer_readings(reader, doubt, echoes) {
    selection = reading.selection
    context = Context { scene: reader.scene, focus, choices: reading.choices }
    resolve.check_pronoun(selection.pronoun(), focus, reader.scene)
    var own_doubts = List<Doubt>()

    // As with a command, a reading that doesn't fit the things isn't the one that was meant.
    meant = resolve.resolve(selection, scope, context, edit own_doubts) catch _ { continue }

    passed_over = passed_over else middles.in_selection(selection, doubt.traits, context)
    meanings.push_unique(meant.ids)
    doubts.append(own_doubts)
  }

  first = try meanings.first()
  if meanings.size == 1 and passed_over is some(problem) { fail problem }
  if meanings.size == 1 and doubts.is_empty() { return :chosen(first) }
  :narrowed(left.filter(id => meanings.any(ids => ids.has(id))))
}

spec fn is_meant(id: Text, reading: AnswerReading, scene: Scene, focus: Focus) -> Bool {
  context = Context { scene, focus, choices: reading.choices }
  rules.any_means(reading.selection.included, id, context)
    and not rules.is_excepted(reading.selection.exceptions, id, context)
}

fn answer_readings(reader: Reader, doubt: Doubt, echoes: [Term]) -> List<AnswerReading>
    fails Problem {
  (said, wanted) = (reader.said, doubt.wanted)
  var wordings: List<List<Text>> = [said]
  wordings.append(echoes.filter_map(echo => without_echo(said, echo)))
  if phrases.read_preposition(said) is not none {
    wordings.push(["the", if wanted == 1 { "one" } else { "ones" }] + said)
  }

  if said.first() == "not" {
    wordings.push([if wanted == 1 { "one" } else { "everything" }, "but"] + said)
  }

  var found = List<AnswerReading>()
  for wording in wordings {
    (plain, choices) = option_numbers.as_choices(wording, doubt, reader.scene)
    var own_reader = reader.over(plain)
    for selection in own_reader.selections(0, plain.size, :among_others) {
      // The 3 of "the ones on the table and 3" isn't a place.
      if choices.all((at, _) => selection.phrases().any(phrase => phrase.at == at)) {
        found.push(AnswerReading { selection, choices })
      }
    }
  }

  // A bare "red" is neither singular nor plural, so it's whichever the question needs.
  for edit reading in found {
    for edit phrase in reading.selection.included {
      if wanted > 1 and is_bare_adjective(phrase, reader.scene) { phrase.quantity = :all }
    }
  }

  found
}

// Returns the rest of an answer that begins with the end of `echo`, or with a preposition like it.
fn without_echo(said: [Text], echo: [Text]) -> List<Text>? {
  preposition = phrases.read_preposition(said)
  for start in 0..echo.size {
    if preposition is some(own)
        and relations_of(echo[start..]).any(relation => own.relations.has(relation)) {
      return copy said[own.word_count..]
    }

    if said.strip_prefix(echo[start..]) is some(rest) { return copy rest }
  }

  none
}

// A destination has prepositions that no place has.
fn relations_of(said: [Text]) -> List<Relation> {
  match said.join(" ") {
    "into" => [:inside]
    "onto" => [:on]
    "to" => [:on, :inside, :at]
    else => phrases.read_preposition(said)?.relations else []
  }
}

fn is_bare_adjective(phrase: Phrase, scene: Scene) -> Bool {
  phrase.said == phrase.description.join(" ") and scene.name_start(phrase.description) is none
}
