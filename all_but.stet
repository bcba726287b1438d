// In "all but one box", "all" is only the boxes. It still shows as "all" when the command is
// repeated, but if no box fits, it's the exception's words that are blamed.
import ./phrases { Phrase }
import ./rules
import ./scene { Scene }
import ./selections { Selection }
import ./words

// Gives such an "all" the description and places of its exception. Returns none for "all but one
// box and the lamp", which doesn't say what it's of.
pub fn narrow(take selection: Selection, scene: Scene) -> Selection? {
  claim if result is some(narrowed) {
    narrowed.exceptions == (old selection).exceptions
      and rules.keeps_phrases(narrowed.included, (old selection).included)
  }

  [list] = selection.exceptions[..] else return selection
  counted = list.first() else return selection
  edit last = selection.included.last() else return selection
  if not is_bare_all(last) or not is_number_of_a_kind(counted) { return selection }
  if list.size > 1 { return none }

  // An exception's "one light" also fits a light box, but that isn't of the kind.
  is_named = counted.head == :unsaid and scene.name_start(counted.description) is not none
  last.head = if is_named { :name } else { counted.head }
  last.description = counted.description
  last.is_pronoun = counted.is_pronoun
  last.places = counted.places
  last.kind_said = counted.blamed().said
  selection
}

fn is_bare_all(phrase: Phrase) -> Bool {
  phrase.said == "all" and phrase.is_everything() and phrase.places.is_empty()
}

// Such as "one box" or "any two of them", but not "two things" or "the two boxes".
fn is_number_of_a_kind(phrase: Phrase) -> Bool {
  number = phrase.lead.strip_prefix(["any"]) else phrase.lead
  words.leading_number(number) is not none and not phrase.is_only_a_number()
}

// The words that said what kind of thing a phrase is. They're its own, unless it's such an "all".
pub fn kind_words(phrase: Phrase) -> Text { phrase.kind_said else phrase.said }

// Returns the included phrases without the places that `narrow` gave them, so that the table of
// "all but one box on the table" is only shown once.
pub fn included_as_said(selection: Selection) -> List<Phrase> {
  selection.included.map(phrase => {
    if phrase.kind_said is none { return phrase }
    counted = selection.exceptions[0][0]
    Phrase { ..phrase, places: phrase.places.filter(place => not counted.places.has(place)) }
  })
}
