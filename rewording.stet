// Turns a selection as it was said into each one that it may stand for. The rules are in
// sharing.stet, all_but.stet and sources.stet, and this applies them in their order.
import ./all_but
import ./phrases { Phrase }
import ./rules
import ./scene { Scene }
import ./selections { Reader, Selection }
import ./sharing
import ./sources

// `reader` is the one that the selection came from, so it has no late exception yet.
pub fn readings(selection: Selection, reader: Reader) -> List<Selection> {
  require selection.exceptions.size <= 1
  claim if succeeds {
    every other in result { other.included.size == selection.included.size }
  }

  scene = reader.scene
  var found = List<Selection>()
  if counts_across_items(selection.included) or selection.included.any(is_bare_one) { return found }
  var variants: List<List<List<Phrase>>> = [[]]
  if selection.exceptions.first() is some(list) {
    variants = exception_readings(list, reader).map(excepted => [excepted])
  }

  for exceptions in variants {
    for list in sharing.with_shared_nouns(selection.included, reader) {
      named = sharing.replace_ones(list, scene)

      // These two aren't tried on exceptions, where a wrong guess would except too little.
      for described in sharing.share_openings(named, reader) {
        for included in sharing.share_places(described, reader) {
          selected = Selection { included, exceptions: copy exceptions }
          found.push_unique(apply_exception(selected, scene) else continue)
        }

        reader.check_count(found.size)
      }
    }
  }

  found
}

// Gives one of those readings an exception that came later, as if it had come straight after it.
// `reader` has the exception's utterance, which needn't be the selection's.
pub fn with_late_exception(
  selection: Selection,
  list: [Phrase],
  reader: Reader,
) -> List<Selection> {
  claim if succeeds {
    every other in result { rules.adds_exception(other, selection) }
  }

  // Answers are kept by position, so these mustn't have the positions of an earlier utterance.
  lowest = selection.phrases().map(phrase => phrase.at).min() else 0
  offset = min(lowest, 0) - reader.said.size
  exception_readings(list, reader).filter_map(named => {
    excepted = named.map(phrase => phrase.shifted(offset))
    excepting = Selection { ..selection, exceptions: selection.exceptions + [excepted] }
    apply_exception(excepting, reader.scene)
  })
}

// The last exception may say what the included things are, and where they come from.
fn apply_exception(take selection: Selection, scene: Scene) -> Selection? {
  claim if result is some(applied) {
    rules.keeps_phrases(applied.included, (old selection).included)
      and applied.exceptions.size == (old selection).exceptions.size
      and every at in 0..applied.exceptions.size - 1 {
        applied.exceptions[at] == (old selection).exceptions[at]
      }
  }

  sources.move_to_included(try all_but.narrow(selection, scene))
}

fn exception_readings(list: [Phrase], reader: Reader) -> List<List<Phrase>> {
  if counts_across_items(list) { [] } else { sharing.with_shared_nouns(list, reader) }
}

// "The ones" says nothing about which, and mustn't be taken to mean everything.
fn is_bare_one(phrase: Phrase) -> Bool {
  phrase.head == :one
    and phrase.description.is_empty()
    and phrase.places.is_empty()
    and not phrase.is_pronoun
}

// "Two of the cups and plates" isn't understood. Read item by item, it would take every plate.
fn counts_across_items(list: [Phrase]) -> Bool {
  for at in 1..list.size {
    before = list[at - 1]
    is_bare_plural = list[at].lead.is_empty() and list[at].quantity == :all
    if before.quantity != :all and before.lead.has("of") and is_bare_plural { return true }
  }

  false
}
