// Reads an answer that describes options in words, such as "red" or "the one on the table". It's
// resolved as a command's phrases are, but only among the options.
import ./answers { Answer, Offer }
import ./middles
import ./option_numbers
import ./phrases { Phrase }
import ./problems { Problem }
import ./pronouns { Focus }
import ./resolve { Choices, Context, Doubt, Scope }
import ./rules
import ./ruling_out
import ./scene { Relation, Scene }
import ./selections { Reader, Selection }

// One way to read an answer. Each phrase that's an option's number has that option as its choice.
data AnswerReading { selection: Selection, choices: Choices }

// Returns none if the words fit none of the options that are left.
pub fn read_answer(reader: Reader, offer: Offer) -> Answer? fails Problem {
  claim if succeeds and result is some(:chosen(ids) | :narrowed(ids)) {
    every id in ids { offer.left.has(id) }
  }

  // What the words choose fits all of them, and isn't what they rule out.
  claim if succeeds and result is some(:chosen(ids)) {
    any reading in answer_readings(reader, offer) {
      every id in ids { is_meant(id, reading, reader.scene, offer.focus) }
    }
  }

  // Nor is anything offered again that they rule out, or a later "any" could choose it.
  claim if succeeds and result is some(:narrowed(ids)) {
    every id in ids {
      any reading in answer_readings(reader, offer) {
        is_meant(id, reading, reader.scene, offer.focus)
      }
    }
  }

  var meanings = List<Set<Text>>(), doubts = List<Doubt>(), passed_over: Problem? = none
  scope = Scope.offered(offer.left)
  for reading in answer_readings(reader, offer) {
    selection = reading.selection
    context = Context { scene: reader.scene, focus: offer.focus, choices: reading.choices }
    pronouns.check_subjects(selection.pronoun(), offer.focus, reader.scene)
    var own_doubts = List<Doubt>()

    // As with a command, a reading that doesn't fit the things isn't the one that was meant.
    meant = resolve.resolve(selection, scope, context, edit own_doubts) catch _ { continue }

    passed_over = passed_over else middles.passed_over_in(selection, offer.doubt.traits, context)
    meanings.push_unique(meant.ids)
    doubts.append(own_doubts)
  }

  if meanings.is_empty() { return none }
  if meanings.size == 1 and passed_over is some(problem) { fail problem }
  if meanings.size == 1 and doubts.is_empty() { return :chosen(meanings.remove(0)) }
  :narrowed(offer.left.filter(id => meanings.any(ids => ids.has(id))))
}

spec fn is_meant(id: Text, reading: AnswerReading, scene: Scene, focus: Focus) -> Bool {
  context = Context { scene, focus, choices: reading.choices }
  rules.any_means(reading.selection.included, id, context)
    and not rules.is_excepted(reading.selection.exceptions, id, context)
}

fn answer_readings(reader: Reader, offer: Offer) -> List<AnswerReading> fails Problem {
  (said, wanted) = (reader.said, offer.doubt.wanted)
  var wordings: List<List<Text>> = [said]
  wordings.append(offer.echoes.filter_map(echo => without_echo(said, echo)))
  if phrases.read_preposition(said) is not none {
    wordings.push(["the", if wanted == 1 { "one" } else { "ones" }] + said)
  }

  if ruling_out.as_exception(said, wanted) is some(reworded) { wordings.push(reworded) }

  var found = List<AnswerReading>()
  for wording in wordings {
    (plain, choices) = option_numbers.as_choices(wording, offer.doubt, reader.scene)
    var own_reader = reader.over(plain)
    for selection in own_reader.selections(0, plain.size, :among_others) {
      // The 3 of "the ones on the table and 3" isn't a place.
      if choices.all((at, _) => selection.phrases().any(phrase => phrase.at == at)) {
        found.push(AnswerReading { selection, choices })
      }
    }
  }

  // A bare "red" is neither singular nor plural, so it's whichever the question needs.
  for edit reading in found {
    for edit phrase in reading.selection.included {
      if wanted > 1 and is_bare_adjective(phrase, reader.scene) { phrase.quantity = :all }
    }
  }

  found
}

// Returns the rest of an answer that begins with the end of `echo`, or with a preposition like it.
fn without_echo(said: [Text], echo: [Text]) -> List<Text>? {
  preposition = phrases.read_preposition(said)
  for start in 0..echo.size {
    if preposition is some(own)
        and relations_of(echo[start..]).any(relation => own.relations.has(relation)) {
      return copy said[own.word_count..]
    }

    if said.strip_prefix(echo[start..]) is some(rest) { return copy rest }
  }

  none
}

// A destination has prepositions that no place has.
fn relations_of(said: [Text]) -> List<Relation> {
  match said.join(" ") {
    "into" => [:inside]
    "onto" => [:on]
    "to" => [:on, :inside, :at]
    else => phrases.read_preposition(said)?.relations else []
  }
}

fn is_bare_adjective(phrase: Phrase, scene: Scene) -> Bool {
  phrase.said == phrase.description.join(" ") and scene.name_start(phrase.description) is none
}
