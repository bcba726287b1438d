// The items of a list often share words that are said once, as in "the red and blue boxes" or "the
// cups and plates on the table". Where that's only a possibility, each reading is returned, so
// that the things present can decide or a question can be asked. They multiply, so words aren't
// offered to an item that nothing would then fit.
import ./lookup
import ./phrases { Phrase }
import ./scene { Scene }
import ./selections { Reader }
import ./those

// In "the red and blue boxes", "the red" takes its noun from the item after it.
pub fn with_shared_nouns(list: [Phrase], reader: Reader) -> List<List<Phrase>> {
  claim if succeeds {
    every other in result { other.size == list.size }
  }

  scene = reader.scene
  var found: List<List<Phrase>> = [list], could_be_names = true

  // With only commas, as in "the big, red boxes", the adjectives all describe the same things.
  for at in 1..list.size {
    donor = list[at]
    if reader.said.get(donor.at - 1) != "and" or not lacks_noun(list[at - 1], scene) { continue }
    var next = List<List<Phrase>>()
    for ending in endings(donor, scene) {
      for known in found {
        var filled = copy known
        for before in reverse 0..at {
          filled[before] = borrow_ending(list[before], donor, ending, scene) else break
          if scene.name_start(list[before].description) is none { could_be_names = false }
        }

        next.push_unique(filled)
      }

      reader.check_count(next.size)
    }

    if not next.is_empty() { found = next }
  }

  // "The orange and red boxes" may begin with a fruit.
  if could_be_names { found.push_unique(list) }
  found
}

fn lacks_noun(phrase: Phrase, scene: Scene) -> Bool {
  phrase.head is :name | :unsaid
    and phrase.places.is_empty()
    and scene.ends_in_adjective(phrase.description)
}

// Returns each end of a description that may be meant for the items before it. In "the small and
// big red boxes", those are "boxes" and "red boxes".
fn endings(donor: Phrase, scene: Scene) -> List<List<Text>> {
  said = donor.description
  noun = if donor.head is :one | :thing { [] } else { noun_of(donor, scene) else return [] }
  noun_at = said.size - noun.size
  ([noun_at] + scene.adjective_breaks(said[..noun_at]).reversed()).map(at => copy said[at..])
}

fn borrow_ending(phrase: Phrase, donor: Phrase, ending: [Text], scene: Scene) -> Phrase? {
  if not lacks_noun(phrase, scene) { return none }
  var spoken = copy ending
  if donor.head is :one | :thing { spoken.push(try donor.said.cut_last(' ').1) }
  borrower = Phrase {
    ..phrase,
    said: "{phrase.said} {spoken.join(" ")}",
    description: phrase.description + ending,
    head: donor.head,
  }

  // "The red and the blue box" is two boxes, but "the red and blue box" is one.
  if not donor.lead.is_empty() { return borrower }
  is_uncounted = phrase.quantity == :all or phrase.lead.join(" ") is "" | "the" | "these" | "those"
  if donor.quantity != :all or not is_uncounted { return none }
  Phrase { ..borrower, quantity: :all, places: donor.places }
}

fn noun_of(phrase: Phrase, scene: Scene) -> List<Text>? {
  if phrase.head is :one | :thing { return none }
  copy phrase.description[try scene.noun_start(phrase.description)..]
}

// In "the blue boxes and the red ones", the red ones are boxes. So are "those on the shelf" there.
pub fn replace_ones(list: [Phrase], scene: Scene) -> List<Phrase> {
  var named = copy list
  for at in 1..named.size {
    those.sense_after(named[at - 1]).apply(edit named[at])
    if named[at].head == :one
        and not named[at].is_pronoun
        and noun_of(named[at - 1], scene) is some(noun) {
      named[at].description.append(noun)
      named[at].head = :name
    }
  }

  named
}

// "The red cups and plates" may mean red plates, "those cups and plates" those plates, and "two
// cups and plates" two plates. Each item may or may not take such words from the one before it.
pub fn share_openings(list: [Phrase], reader: Reader) -> List<List<Phrase>> {
  claim if succeeds {
    every other in result { other.size == list.size }
  }

  var found: List<List<Phrase>> = [list]
  for at in 1..list.size {
    if not list[at].lead.is_empty() or list[at].description.is_empty() { continue }
    for known in copy found {
      var options = with_openings(list[at], known[at - 1], reader.scene)

      // A bare name passes on all the words that it was given, or none.
      if known[at - 1] != list[at - 1] and reader.scene.is_name(list[at - 1].description) {
        options.truncate(1)
      }

      for option in options {
        if lookup.may_fit(option, reader.scene) { found.push(replacing(known, at, option)) }
      }

      reader.check_count(found.size)
    }
  }

  found
}

// Returns the phrase with each choice of the words that open the one before it, fullest first.
fn with_openings(phrase: Phrase, before: Phrase, scene: Scene) -> List<Phrase> {
  are_unnamed = before.head is :one | :thing and phrase.head == before.head
  noun = if are_unnamed { [] } else { noun_of(before, scene) else return [] }
  adjectives = before.description[..before.description.size - noun.size]
  var counts = List<Int>()
  if scene.is_name(phrase.description) and not adjectives.is_empty() {
    counts.push(adjectives.size)
  }

  // In "the small red and blue boxes", "blue" takes the place of "red" at least.
  if scene.is_name(phrase.description) or phrase.description.ends_with(noun) {
    counts.append(scene.adjective_breaks(adjectives).reversed())
  }

  counts.retain(count => not phrase.description.starts_with(adjectives[..count]))
  var found = (counts + [0]).map(count => with_adjectives(phrase, adjectives[..count]))
  if before.quantity is :exactly(count) and phrase.quantity == :all {
    found = found.flat_map(plural => {
      [Phrase { ..plural, said: "{count} {plural.said}", quantity: before.quantity }, plural]
    })
  }

  if not before.is_pronoun { return found.filter(other => other != phrase) }
  determiner = if phrase.quantity == :one { "that" } else { "those" }
  found.map(other => Phrase { ..other, said: "{determiner} {other.said}", is_pronoun: true })
}

fn with_adjectives(phrase: Phrase, adjectives: [Text]) -> Phrase {
  Phrase {
    ..phrase,
    said: (adjectives + [phrase.said]).join(" "),
    description: adjectives + phrase.description,
  }
}

// "The cups and plates on the table" may mean cups on the table. Each item that has no place may or
// may not take those of the one after it.
pub fn share_places(list: [Phrase], reader: Reader) -> List<List<Phrase>> {
  claim if succeeds {
    every other in result { other.size == list.size }
  }

  var found: List<List<Phrase>> = [list]
  for at in reverse 1..list.size {
    if not list[at - 1].places.is_empty() { continue }
    for known in copy found {
      placed = Phrase { ..list[at - 1], places: known[at].places }
      if not placed.places.is_empty() and lookup.may_fit(placed, reader.scene) {
        found.push(replacing(known, at - 1, placed))
      }
    }

    reader.check_count(found.size)
  }

  found
}

fn replacing(take list: List<Phrase>, at: Int, take phrase: Phrase) -> List<Phrase> {
  claim result.size == (old list).size

  list[at] = phrase
  list
}
