// Reads short answers to questions, such as "the red one", "both" or "2".
import ./decide { Query }
import ./decisions
import ./patterns { Role }
import ./phrases { Phrase }
import ./problems { Problem }
import ./readings { Reading }
import ./resolve { Choices, Context, Doubt, Focus, Scope }
import ./rules
import ./scene { Relation, Scene }
import ./selections { Reader, Selection }
import ./suiting
import ./words { Term }

// `narrowed` holds the options that an answer which is itself ambiguous might mean.
type Answer = chosen(Set<Text>) | narrowed(Set<Text>)

// The command with an answer worked into it, or else the same question with fewer options.
pub type Progress = answered(List<Reading>) | narrowed(Query)

pub fn is_cancel(said: [Text]) -> Bool {
  said.join(" ") is "cancel" | "never mind" | "nevermind" | "no" | "neither" | "none" | "nothing"
}

// Returns none if the words don't answer the query.
pub fn apply(query: Query, reader: Reader, focus: Focus) -> Progress? fails Problem {
  claim if succeeds and result is some(:answered(command)) { decisions.completes(command, query) }
  claim if succeeds and result is some(:narrowed(next)) { decisions.narrows(next, query) }

  match query {
    :rest(unfinished) => {
      continued = readings.read_rest(unfinished, reader)
      if continued.is_empty() { none } else { :answered(continued) }
    }
    :which_meaning(meanings) => {
      [at] = (try read_positions(reader.said, meanings.size))[..] else return none
      :answered(meanings[at].readings)
    }
    :which_things(role, doubt, asked) => {
      match try read_answer(reader, doubt, asked[0], role, focus) {
        :chosen(ids) => :answered(asked.map(reading => reading.choosing(role, doubt.at, ids)))
        :narrowed(options) => {
          // Some of them may have stopped suiting since they were offered.
          next = suiting.withhold(Doubt { ..doubt, options }, reader.scene)
          :narrowed(:which_things(role, next, asked))
        }
      }
    }
  }
}

// Returns none if the words don't pick from the options. The doubt is about this slot of `asked`.
fn read_answer(reader: Reader, doubt: Doubt, asked: Reading, role: Role, focus: Focus) -> Answer?
    fails Problem {
  claim if succeeds and result is some(:chosen(ids)) { decisions.picks_from(ids, doubt) }
  claim if succeeds and result is some(:narrowed(ids)) {
    every id in ids { doubt.options.has(id) }
  }

  found = read_yes(reader, doubt)
    else read_any(reader, doubt, asked, focus)
    else read_numbered(reader, doubt)
    else read_description(reader, doubt, asked.words_before(role, doubt.at), focus)
  answer = try found

  // "Both" may answer a question about one thing, but a number in the command has to be met.
  match answer {
    :chosen(ids) | :narrowed(ids) if ids.size < doubt.wanted => fail :wrong_count(doubt.wanted)
    :chosen(ids) if ids.size > doubt.wanted and doubt.wanted > 1 => Answer.narrowed(ids)
    else => answer
  }
}

fn read_yes(reader: Reader, doubt: Doubt) -> Answer? {
  if reader.said == ["yes"] and doubt.options.size == doubt.wanted {
    :chosen(doubt.options)
  } else {
    none
  }
}

// Reads "any", "either one" or "any two of them", which leave the choice to the parser.
fn read_any(reader: Reader, doubt: Doubt, asked: Reading, focus: Focus) -> Answer? {
  first = try reader.said.first()
  if first is not "any" | "either" | "whichever" { return none }
  var rest = reader.said[1..]
  if words.leading_number(rest) is some(number) and number.value == doubt.wanted {
    rest = rest[number.word_count..]
  }

  if not rest.is_empty() and rest != ["of", "them"] { return none }

  // In "all but one", it would do nothing to except a thing that's left out anyway.
  spared = asked.spared(reader.scene, focus)
  present = doubt.options.keys().filter(id => reader.scene.entries.has(id))
  best_first = present.sorted_by(id => {
    is_scenery = reader.scene.entries.get(id)?.is_scenery == true
    (reader.scene.is_unsuitable(id, doubt.traits), spared.has(id), is_scenery)
  })

  :chosen(Set.of(best_first.first_items(doubt.wanted)))
}

fn read_numbered(reader: Reader, doubt: Doubt) -> Answer? {
  // "The first" means the first drawer, if that's an option, wherever it is in the list.
  is_adjective = reader.said.chunks(1).any(word => {
    not words.is_digits(word[0]) and doubt.options.any(id => {
      reader.scene.entries.get(id) is some(entry) and entry.is_described_by(word)
    })
  })

  if is_adjective { return none }
  positions = try read_positions(reader.said, doubt.options.size)
  :chosen(Set.of(positions.map(at => doubt.options.key_at(at))))
}

// Reads "2", "the last one" or "first and third" as positions that count from 0.
fn read_positions(said: [Text], option_count: Int) -> List<Int>? {
  var positions = List<Int>()
  for item in said.split_where(word => word is "," | "and") {
    if item.is_empty() { continue }
    number = try read_position(item, option_count)
    if number > option_count { return none }
    positions.push(number - 1)
  }

  if positions.is_empty() { none } else { positions }
}

fn read_position(item: [Text], option_count: Int) -> Int? {
  cardinal = item.strip_prefix(["number"]) else item.strip_prefix(["option"]) else item
  if words.leading_number(cardinal) is some(number) and number.word_count == cardinal.size {
    return number.value
  }

  rest = item.strip_prefix(["the"]) else item
  ordinal = rest.strip_suffix(["one"]) else rest
  [word] = ordinal else return none
  if word == "last" { option_count } else { words.ordinal(word) }
}

// `echoes` are the command's words before the phrase, which people repeat: "Put it on the shelf."
// "Which?" "On the top one."
fn read_description(reader: Reader, doubt: Doubt, echoes: [Term], focus: Focus) -> Answer?
    fails Problem {
  claim if succeeds and result is some(:chosen(ids) | :narrowed(ids)) {
    every id in ids { doubt.options.has(id) }
  }

  // What the words choose fits all of them, and isn't what they rule out.
  claim if succeeds and result is some(:chosen(ids)) {
    any selection in answer_selections(reader, doubt.wanted, echoes) {
      every id in ids { is_meant(id, selection, reader.scene, focus) }
    }
  }

  // Nor is anything offered again that they rule out, or a later "any" could choose it.
  claim if succeeds and result is some(:narrowed(ids)) {
    every id in ids {
      any selection in answer_selections(reader, doubt.wanted, echoes) {
        is_meant(id, selection, reader.scene, focus)
      }
    }
  }

  var meanings = List<Set<Text>>(), doubts = List<Doubt>()
  choices = Choices()
  scope = Scope.offered(doubt.options)
  context = Context { scene: reader.scene, focus, choices }
  for selection in answer_selections(reader, doubt.wanted, echoes) {
    resolve.check_pronoun(selection.pronoun(), focus, reader.scene)
    var own_doubts = List<Doubt>()

    // As with a command, a reading that doesn't fit the things isn't the one that was meant.
    meant = resolve.resolve(selection, scope, context, edit own_doubts) catch _ { continue }

    meanings.push_unique(meant.ids)
    doubts.append(own_doubts)
  }

  first = try meanings.first()
  if meanings.size == 1 and doubts.is_empty() { return :chosen(first) }
  :narrowed(doubt.options.filter(id => meanings.any(ids => ids.has(id))))
}

spec fn is_meant(id: Text, selection: Selection, scene: Scene, focus: Focus) -> Bool {
  choices = Choices()
  context = Context { scene, focus, choices }
  rules.any_means(selection.included, id, context)
    and not rules.is_excepted(selection.exceptions, id, context)
}

fn answer_selections(reader: Reader, wanted: Int, echoes: [Term]) -> List<Selection> fails Problem {
  said = reader.said
  var wordings: List<List<Text>> = [said]
  wordings.append(echoes.filter_map(echo => without_echo(said, echo)))
  if phrases.read_preposition(said) is not none {
    wordings.push(["the", if wanted == 1 { "one" } else { "ones" }] + said)
  }

  if said.first() == "not" {
    wordings.push([if wanted == 1 { "one" } else { "everything" }, "but"] + said)
  }

  var found = List<Selection>()
  for wording in wordings {
    var own_reader = Reader(wording, reader.scene, reader.max_readings)
    found.append(own_reader.selections(0, wording.size, :among_others))
  }

  // A bare "red" is neither singular nor plural, so it's whichever the question needs.
  for edit selection in found {
    for edit phrase in selection.included {
      if wanted > 1 and is_bare_adjective(phrase, reader.scene) { phrase.quantity = :all }
    }
  }

  found
}

// Returns the rest of an answer that begins with the end of `echo`, or with a preposition like it.
fn without_echo(said: [Text], echo: [Text]) -> List<Text>? {
  preposition = phrases.read_preposition(said)
  for start in 0..echo.size {
    if preposition is some(own)
        and relations_of(echo[start..]).any(relation => own.relations.has(relation)) {
      return copy said[own.word_count..]
    }

    if said.strip_prefix(echo[start..]) is some(rest) { return copy rest }
  }

  none
}

// A destination has prepositions that no place has.
fn relations_of(said: [Text]) -> List<Relation> {
  match said.join(" ") {
    "into" => [:inside]
    "onto" => [:on]
    "to" => [:on, :inside, :at]
    else => phrases.read_preposition(said)?.relations else []
  }
}

fn is_bare_adjective(phrase: Phrase, scene: Scene) -> Bool {
  phrase.said == phrase.description.join(" ") and scene.name_start(phrase.description) is none
}
