// The items of a list often share words that are said once, as in "the red and blue boxes" or "the
// cups and plates on the table". Where that's only a possibility, both readings are returned, so
// that the things present can decide or a question can be asked.
import ./phrases { Phrase }
import ./rules
import ./scene { Scene }
import ./selections { Selection }

// `said` is the utterance that the selection was read from.
pub fn readings(selection: Selection, said: [Text], scene: Scene) -> List<Selection> {
  claim every other in result { other.included.size == selection.included.size }

  var found = List<Selection>()
  if counts_across_items(selection.included) or counts_across_items(selection.excepted) {
    return found
  }

  if selection.included.any(is_bare_one) { return found }
  for excepted in with_shared_nouns(selection.excepted, said, scene) {
    for list in with_shared_nouns(selection.included, said, scene) {
      named = replace_ones(list, scene)

      // These two aren't tried on exceptions, where a wrong guess would except too little.
      for described in [named, share_adjectives(named, scene)] {
        for included in [described, share_places(described)] {
          found.push_unique(move_source(Selection { included, excepted }))
        }
      }
    }
  }

  found
}

// Gives one of those readings an exception that came later, as if it had come straight after it.
// `said` is the exception's utterance, which needn't be the selection's.
pub fn with_late_exception(
  selection: Selection,
  list: [Phrase],
  said: [Text],
  scene: Scene,
) -> List<Selection> {
  claim every other in result { rules.keeps_phrases(other.included, selection.included) }

  if counts_across_items(list) { return [] }
  with_shared_nouns(list, said, scene).map(named => {
    // Answers are kept by position, so these mustn't have the positions of an earlier utterance.
    excepted = named.map(phrase => phrase.shifted(-said.size))
    move_source(Selection { ..selection, excepted })
  })
}

// "The ones" says nothing about which, and mustn't be taken to mean everything.
fn is_bare_one(phrase: Phrase) -> Bool {
  phrase.head == :one
    and phrase.description.is_empty()
    and phrase.places.is_empty()
    and not phrase.is_pronoun
}

// "Two of the cups and plates" isn't understood. Read item by item, it would take every plate.
fn counts_across_items(list: [Phrase]) -> Bool {
  for at in 1..list.size {
    before = list[at - 1]
    is_bare_plural = list[at].lead.is_empty() and list[at].quantity == :all
    if before.quantity != :all and before.lead.has("of") and is_bare_plural { return true }
  }

  false
}

fn with_shared_nouns(list: [Phrase], said: [Text], scene: Scene) -> List<List<Phrase>> {
  var filled = copy list, could_be_names = true

  // With only commas, as in "the big, red boxes", the adjectives all describe the same things.
  for at in 1..list.size {
    donor = list[at]
    if said.get(donor.at - 1) != "and" { continue }
    for before in reverse 0..at {
      filled[before] = borrow_noun(list[before], donor, scene) else break
      if scene.name_start(list[before].description) is none { could_be_names = false }
    }
  }

  // "The orange and red boxes" may begin with a fruit.
  if could_be_names and filled != list { [filled, copy list] } else { [filled] }
}

fn borrow_noun(phrase: Phrase, donor: Phrase, scene: Scene) -> Phrase? {
  has_noun = phrase.head is :one | :thing or not phrase.places.is_empty()
  if has_noun or not scene.ends_in_adjective(phrase.description) { return none }
  noun = if donor.head is :one | :thing { [] } else { try noun_of(donor, scene) }
  (_, last_word) = donor.said.cut_last(' ')
  noun_text = if noun.is_empty() { try last_word } else { noun.join(" ") }
  borrower = Phrase {
    ..phrase,
    said: "{phrase.said} {noun_text}",
    description: phrase.description + noun,
    head: donor.head,
  }

  // "The red and the blue box" is two boxes, but "the red and blue box" is one.
  if not donor.lead.is_empty() { return borrower }
  is_uncounted = phrase.quantity == :all or phrase.lead.join(" ") is "" | "the" | "these" | "those"
  if donor.quantity != :all or not is_uncounted { return none }
  Phrase { ..borrower, quantity: :all, places: donor.places }
}

fn noun_of(phrase: Phrase, scene: Scene) -> List<Text>? {
  if phrase.head is :one | :thing { return none }
  copy phrase.description[try scene.name_start(phrase.description)..]
}

// In "the blue boxes and the red ones", the red ones are boxes.
fn replace_ones(list: [Phrase], scene: Scene) -> List<Phrase> {
  var named = copy list
  for at in 1..named.size {
    if named[at].head == :one
        and not named[at].is_pronoun
        and noun_of(named[at - 1], scene) is some(noun) {
      named[at].description.append(noun)
      named[at].head = :name
    }
  }

  named
}

// "The red cups and plates" may mean red plates, and "those cups and plates" those plates.
fn share_adjectives(list: [Phrase], scene: Scene) -> List<Phrase> {
  var described = copy list
  for at in 1..described.size {
    before = copy described[at - 1]
    noun = noun_of(before, scene) else continue
    edit phrase = described[at]
    if not phrase.lead.is_empty() or not scene.is_name(phrase.description) { continue }
    adjectives = before.description[..before.description.size - noun.size]
    determiner = if before.is_pronoun { before.lead.last_items(1) } else { [] }
    phrase.said = (determiner + adjectives + [phrase.said]).join(" ")
    phrase.description = adjectives + phrase.description
    phrase.is_pronoun = before.is_pronoun
  }

  described
}

// "The cups and plates on the table" may mean cups on the table.
fn share_places(list: [Phrase]) -> List<Phrase> {
  var placed = copy list
  for at in reverse 1..placed.size {
    if placed[at - 1].places.is_empty() { placed[at - 1].places = copy placed[at].places }
  }

  placed
}

// In "everything except the lamp from the table", the table is where everything comes from. In
// "except the one from the table", it's all that describes the exception, and so it stays there.
fn move_source(take selection: Selection) -> Selection {
  claim rules.keeps_phrases(result.included, (old selection).included)

  edit exception = selection.excepted.last() else return selection
  is_source = exception.places.last() is some(place) and place.said.starts_with("from")
  if not is_source or (exception.description.is_empty() and not exception.is_pronoun) {
    return selection
  }

  source = exception.places.remove(exception.places.size - 1)
  for edit phrase in selection.included { phrase.places.push(source) }
  selection
}
