// In "the boxes except those on the table", "those" isn't a pronoun, but means "the ones". That
// takes a "those" with a place and no noun or adjective of its own, in an exception or after a
// plural noun in a list. It's decided as the words are read, since lists of places are sifted then
// by what fits them, and a pronoun could fit anything.
import ./phrases { Phrase, Place }
import ./sources

// What such a "those" means at some point in a command. An exception begins with `ones`, and
// anything else with `pronoun`.
pub type Sense = pronoun | ones

// A place within an exception is part of it, but a source isn't.
pub fn Sense.within(self, place: Place) -> Sense {
  if self == :ones and not sources.may_be(place) { :ones } else { :pronoun }
}

// The sense after the first anchor of a list of places, which describes this phrase. In "the boxes
// on the table and those on the shelf", it's the same whether "those" is a place or more boxes.
pub fn Sense.later_in_places_of(self, described: Phrase) -> Sense {
  may_stand_for_noun = described.head == :one or is_bare(described)
  if self == :ones or may_stand_for_noun or has_noun(described) { :ones } else { :pronoun }
}

// The sense in the next item of a list, once this one has any noun that it stands for.
pub fn sense_after(item: Phrase) -> Sense {
  if item.is_plural() and has_noun(item) { :ones } else { :pronoun }
}

// Gives such a "those" this sense. Any other phrase is left alone.
pub fn Sense.apply(self, edit phrase: Phrase) {
  if self == :ones and not phrase.places.is_empty() and is_bare(phrase) {
    phrase.is_pronoun = false
    phrase.head = :one
  }
}

// Whether a phrase's places end in a "those" that a place would make "the ones". The next place is
// then that one's, so "the boxes on the table and those on the shelf" has no pronoun in any
// reading.
// allow(may-not-terminate): each call is for an anchor of the phrase before it.
pub fn Sense.takes_next_place(self, phrase: Phrase) -> Bool {
  place = phrase.places.last() else return false
  anchor = place.anchors.last() else return false
  if not anchor.places.is_empty() { return @within(place).takes_next_place(anchor) }
  if not is_bare(anchor) { return false }
  sense = if place.anchors.size > 1 { @later_in_places_of(phrase) } else { @within(place) }
  sense == :ones
}

// Such as "those" or "two of those", with no noun or adjective of its own.
fn is_bare(phrase: Phrase) -> Bool {
  phrase.is_pronoun
    and phrase.description.is_empty()
    and phrase.lead.has("those")
    and not has_noun(phrase)
}

fn has_noun(phrase: Phrase) -> Bool {
  phrase.head is :name | :unsaid
    or phrase.said.ends_with("things")
    or phrase.said.ends_with(" thing")
}
