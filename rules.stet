// What it means for words to fit a thing. The claims of other modules are written in these terms.
// None of this is compiled, and it calls none of the code that it judges.
import ./phrases { Phrase, Place }
import ./resolve { Focus }
import ./scene { Entry, Scene }
import ./words { Term }

// Whether each word is part of one of these adjectives, which was said in full.
pub spec fn are_adjectives(said: [Text], adjectives: [Term]) -> Bool {
  every at in 0..said.size { is_in_adjective(said, at, adjectives) }
}

pub spec fn is_in_adjective(said: [Text], at: Int, adjectives: [Term]) -> Bool {
  any start in 0..said.size {
    any adjective in adjectives {
      start <= at < start + adjective.size and said[start..].starts_with(adjective)
    }
  }
}

pub spec fn are_adjectives_and_name(said: [Text], entry: Entry) -> Bool {
  any name in entry.names {
    said.ends_with(name) and are_adjectives(said[..said.size - name.size], entry.adjectives)
  }
}

pub spec fn words_fit(phrase: Phrase, id: Text, scene: Scene, focus: Focus) -> Bool {
  entry = scene.entries.get(id) else return false
  is_named = phrase.head is :name | :unsaid and are_adjectives_and_name(phrase.description, entry)
  is_described = phrase.head != :name and are_adjectives(phrase.description, entry.adjectives)
  (is_named or is_described) and (focus.has(id) or not phrase.is_pronoun)
}

// Whether the thing is present, and fits every word of the phrase and of its places.
pub spec fn describes(phrase: Phrase, id: Text, scene: Scene, focus: Focus) -> Bool {
  words_fit(phrase, id, scene, focus)
    and every place in phrase.places { is_in_place(place, id, scene, focus) }
}

pub spec fn is_in_place(place: Place, id: Text, scene: Scene, focus: Focus) -> Bool {
  entry = scene.entries.get(id) else return false
  any location in entry.locations {
    place.relations.has(location.relation) and describes(place.anchor, location.id, scene, focus)
  }
}
