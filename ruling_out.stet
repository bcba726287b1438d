// Reads the "not" that begins an answer. In "not the red one, the blue one", it rules options out
// before the second part chooses. In "not the red one", nothing else chooses, so it's an exception.
import ./answers { Offer }
import ./lookup
import ./problems { Problem }
import ./resolve { Choices, Context }
import ./selections { Reader }
import ./words

// Takes out of the offer all that "not …" could mean before a comma, and returns the words after
// it. Any other answer is returned whole. Returns none if the words before such a comma mean no
// option, or if several parts follow it.
pub fn read_first_part(reader: Reader, edit offer: Offer) -> Reader? fails Problem {
  from reader

  claim every id in offer.left { (old offer.left).has(id) }

  said = reader.said
  comma = said.find(",") else said.size
  if said.first() != "not" or comma >= said.size - 1 or is_one_part(reader.over(said[1..]), offer) {
    return reader
  }

  (refusing, choosing) = (reader.over(said[1..comma]), reader.over(said[comma + 1..]))
  if not is_one_part(choosing, offer) { return none }
  refused = match try answers.read_named(refusing, offer) {
    :chosen(ids) | :narrowed(ids) => ids
  }

  offer.left.retain(id => not refused.has(id))
  choosing
}

// A comma or "and" doesn't part the words for one option, as in "the big, red one". It does part
// adjectives that have nothing to hold them together, as in "big, red".
fn is_one_part(take reader: Reader, offer: Offer) -> Bool fails Problem {
  if not reader.said.any(words.is_separator) { return true }
  choices = Choices()
  context = Context { scene: reader.scene, focus: offer.focus, choices }
  reader.selections(0, reader.said.size, :among_others).any(selection => {
    [phrase] = selection.phrases()[..] else return false
    is_loose = phrase.lead.is_empty()
      and phrase.head == :unsaid
      and context.scene.name_start(phrase.description) is none
    not is_loose
      and not phrase.has_place_list()
      and lookup.matching(phrase, context).has_any(offer.doubt.options)
  })
}

// Rewords "not the red one" as an exception, which the rules for a command can then resolve. If one
// thing is wanted, it's "one but not the red one", so that several others are asked about again and
// aren't all chosen. If several are, it's "everything", since "all but" can be of just one kind.
pub fn as_exception(said: [Text], wanted: Int) -> List<Text>? {
  if said.first() != "not" { return none }
  reworded: List<Text> = [if wanted == 1 { "one" } else { "everything" }, "but"] + said
  reworded
}
