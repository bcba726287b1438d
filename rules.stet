// What it means for words to fit a thing. The claims of other modules are written in these terms.
// None of this is compiled, and it calls none of the code that it judges.
import ./patterns { Role }
import ./phrases { Phrase, Place }
import ./readings { Deed, Reading, Slot }
import ./resolve { Choices, Focus }
import ./scene { Entry, Scene }
import ./selections { Selection }
import ./words { Term }

// Whether each word is part of one of these adjectives, which was said in full.
pub spec fn are_adjectives(said: [Text], adjectives: [Term]) -> Bool {
  every at in 0..said.size { is_in_adjective(said, at, adjectives) }
}

pub spec fn is_in_adjective(said: [Text], at: Int, adjectives: [Term]) -> Bool {
  any start in 0..said.size {
    any adjective in adjectives {
      start <= at < start + adjective.size and said[start..].starts_with(adjective)
    }
  }
}

pub spec fn are_adjectives_and_name(said: [Text], entry: Entry) -> Bool {
  any name in entry.names {
    said.ends_with(name) and are_adjectives(said[..said.size - name.size], entry.adjectives)
  }
}

pub spec fn words_fit(phrase: Phrase, id: Text, scene: Scene, focus: Focus) -> Bool {
  entry = scene.entries.get(id) else return false
  is_named = phrase.head is :name | :unsaid and are_adjectives_and_name(phrase.description, entry)
  is_described = phrase.head != :name and are_adjectives(phrase.description, entry.adjectives)
  (is_named or is_described) and (focus.has(id) or not phrase.is_pronoun)
}

// Whether the thing is present, and fits every word of the phrase and of its places.
pub spec fn describes(phrase: Phrase, id: Text, scene: Scene, focus: Focus) -> Bool {
  words_fit(phrase, id, scene, focus)
    and every place in phrase.places { is_in_place(place, id, scene, focus) }
}

pub spec fn is_in_place(place: Place, id: Text, scene: Scene, focus: Focus) -> Bool {
  entry = scene.entries.get(id) else return false
  any location in entry.locations {
    place.relations.has(location.relation)
      and any_describes(place.anchors, location.id, scene, focus)
  }
}

// Whether no answer has chosen things for the phrase, or for a phrase in its places.
pub spec fn is_unanswered(phrase: Phrase, choices: Choices) -> Bool {
  not choices.has(phrase.at) and every place in phrase.places {
    every anchor in place.anchors { is_unanswered(anchor, choices) }
  }
}

pub spec fn any_describes(list: [Phrase], id: Text, scene: Scene, focus: Focus) -> Bool {
  any phrase in list { describes(phrase, id, scene, focus) }
}

// Whether an exception covers the thing, either by describing it or by an answer that chose it.
pub spec fn excepts(
  phrase: Phrase,
  id: Text,
  scene: Scene,
  focus: Focus,
  choices: Choices,
) -> Bool {
  (is_unanswered(phrase, choices) and describes(phrase, id, scene, focus))
    or (phrase.quantity != :all and choices.get(phrase.at) is some(chosen) and chosen.has(id))
}

// Whether at most one thing fits the phrase, apart from those that an exception describes.
pub spec fn fits_at_most_one(
  phrase: Phrase,
  exceptions: [Phrase],
  scene: Scene,
  focus: Focus,
) -> Bool {
  every a: Text {
    every b: Text {
      a == b
        or not is_candidate(phrase, exceptions, a, scene, focus)
        or not is_candidate(phrase, exceptions, b, scene, focus)
    }
  }
}

pub spec fn is_candidate(
  phrase: Phrase,
  exceptions: [Phrase],
  id: Text,
  scene: Scene,
  focus: Focus,
) -> Bool {
  describes(phrase, id, scene, focus) and not any_describes(exceptions, id, scene, focus)
}

// Rule 1 of NOTES.md.
pub spec fn all_fit(ids: Set<Text>, selection: Selection, scene: Scene, focus: Focus) -> Bool {
  every id in ids { any_describes(selection.included, id, scene, focus) }
}

// Rule 2.
pub spec fn needs_no_question(
  selection: Selection,
  scene: Scene,
  focus: Focus,
  choices: Choices,
) -> Bool {
  every phrase in selection.included {
    if phrase.quantity == :one and is_unanswered(phrase, choices) {
      fits_at_most_one(phrase, selection.excepted, scene, focus)
    }
  }
}

// Rule 3.
pub spec fn none_excepted(
  ids: Set<Text>,
  selection: Selection,
  scene: Scene,
  focus: Focus,
  choices: Choices,
) -> Bool {
  every id in ids {
    every phrase in selection.excepted { not excepts(phrase, id, scene, focus, choices) }
  }
}

// Rule 4.
pub spec fn is_lost(focus: Focus, scene: Scene) -> Bool {
  any id, _ in focus { not scene.entries.has(id) }
}

pub spec fn phrase_has_pronoun(phrase: Phrase) -> Bool {
  phrase.is_pronoun or any place in phrase.places { place_has_pronoun(place) }
}

pub spec fn place_has_pronoun(place: Place) -> Bool {
  any anchor in place.anchors { phrase_has_pronoun(anchor) }
}

pub spec fn selection_has_pronoun(selection: Selection) -> Bool {
  (any phrase in selection.included { phrase_has_pronoun(phrase) })
    or any phrase in selection.excepted { phrase_has_pronoun(phrase) }
}

pub spec fn has_pronoun(reading: Reading) -> Bool {
  any piece in reading.pieces {
    piece is :slot(slot) and selection_has_pronoun(slot.selection)
  }
}

// Whether a deed keeps rules 1 to 3 in every slot of a reading.
pub spec fn permits(reading: Reading, deed: Deed, scene: Scene, focus: Focus) -> Bool {
  deed.verb == reading.verb
    and (every id in deed.things { may_fill(reading, :things, id, scene, focus) })
    and (if deed.target is some(target) { may_fill(reading, :target, target, scene, focus) })
    and (if deed.tool is some(tool) { may_fill(reading, :tool, tool, scene, focus) })
}

pub spec fn may_fill(reading: Reading, role: Role, id: Text, scene: Scene, focus: Focus) -> Bool {
  any piece in reading.pieces {
    piece is :slot(slot)
      and (slot.role == role or (slot.role == :thing and role == :things))
      and slot_allows(slot, id, scene, focus)
  }
}

pub spec fn slot_allows(slot: Slot, id: Text, scene: Scene, focus: Focus) -> Bool {
  any_describes(slot.selection.included, id, scene, focus)
    and needs_no_question(slot.selection, scene, focus, slot.choices)
    and every phrase in slot.selection.excepted {
      not excepts(phrase, id, scene, focus, slot.choices)
    }
}

pub spec fn are_present(deed: Deed, scene: Scene) -> Bool {
  (every id in deed.things { scene.entries.has(id) })
    and (if deed.target is some(target) { scene.entries.has(target) })
    and (if deed.tool is some(tool) { scene.entries.has(tool) })
}
