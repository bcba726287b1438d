// In "everything except the lamp from the table", the table is a source. It says where everything
// comes from, and not just where the lamp is.
import ./phrases { Phrase, Place }
import ./rules
import ./selections { Selection }

pub fn is_first_word(word: Str) -> Bool { word is "from" | "out" | "off" }

// Whether it's worded as a source, which "that is from the table" isn't.
pub fn may_be(place: Place) -> Bool { is_first_word(place.said.cut(' ').0) }

// In "except the one from the table", the table is all that describes the exception, and so it's no
// source.
pub fn may_follow(exception: Phrase) -> Bool { not exception.is_nondescript() }

// If the last exception ends with a source, moves that to each of the included phrases.
pub fn move_to_included(take selection: Selection) -> Selection {
  claim rules.keeps_phrases(result.included, (old selection).included)

  edit list = selection.exceptions.last() else return selection
  edit exception = list.last() else return selection
  has_source = exception.places.last() is some(place) and may_be(place) and may_follow(exception)
  if not has_source { return selection }
  source = exception.places.remove(exception.places.size - 1)
  for edit phrase in selection.included { phrase.places.push_unique(source) }
  selection
}
