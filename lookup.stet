// Looks up the things that a phrase's words and places fit. How many of them are meant is for
// resolve.stet to say.
import ./phrases { Phrase, Place }
import ./problems { Problem }
import ./pronouns { Focus }
import ./resolve { Choices, Context }
import ./rules { describes }
import ./scene { Entry, Scene }

// Returns every thing that fits all of a phrase's words, whatever its quantity.
pub fn matching(phrase: Phrase, context: Context) -> Set<Text> {
  claim every id: Text {
    result.has(id) == describes(phrase, id, context.scene, context.focus)
  }

  var ids = matching_words(phrase, context)
  for at, place in phrase.places {
    invariant every id: Text {
      ids.has(id)
        == (rules.words_fit(phrase, id, context.scene, context.focus)
          and every done in phrase.places[..at] {
            rules.is_in_place(done, id, context.scene, context.focus)
          })
    }

    anchors = matching_any(place.anchors, context)
    ids.retain(id => is_placed(id, place, anchors, context.scene))
  }

  ids
}

fn matching_any(list: [Phrase], context: Context) -> Set<Text> {
  claim every id: Text {
    result.has(id) == rules.any_describes(list, id, context.scene, context.focus)
  }

  var ids = Set<Text>()
  for phrase in list { merge(edit ids, matching(phrase, context)) }
  ids
}

// A place usually has one anchor, so this doesn't copy the first set.
pub fn merge(edit ids: Set<Text>, take more: Set<Text>) {
  if ids.is_empty() { ids = more } else { ids.add_all(more) }
}

fn matching_words(phrase: Phrase, context: Context) -> Set<Text> {
  claim every id: Text {
    result.has(id) == rules.words_fit(phrase, id, context.scene, context.focus)
  }

  stand_ins = context.focus.stand_ins(phrase.referent)
  referred = if phrase.has_turned() { stand_ins } else { context.focus.subjects }
  var ids = Set<Text>()
  for id, entry in context.scene.entries {
    if (not phrase.is_pronoun or referred.has(id)) and fits(entry, phrase) { ids.add(id) }
  }

  ids
}

fn fits(entry: Entry, phrase: Phrase) -> Bool {
  match phrase.head {
    :name => entry.is_called(phrase.description)
    :one | :thing => entry.is_described_by(phrase.description)
    :unsaid => entry.is_called(phrase.description) or entry.is_described_by(phrase.description)
  }
}

pub fn require_matches(phrase: Phrase, context: Context) -> Set<Text> fails Problem {
  ids = matching(phrase, context)
  if ids.is_empty() { fail why_no_match(phrase, context) }
  ids
}

// Blames the smallest part of the phrase that nothing fits.
fn why_no_match(phrase: Phrase, context: Context) -> Problem {
  if matching_words(phrase, context).is_empty() { return :no_such_thing(phrase.blamed().said) }
  for place in phrase.places {
    for anchor in place.anchors {
      if matching(anchor, context).is_empty() { return why_no_match(anchor, context) }
    }
  }

  :not_there(phrase.blamed().full_text())
}

// Whether anything fits the phrase, or might, depending on what a pronoun means.
pub fn may_fit(phrase: Phrase, scene: Scene) -> Bool {
  (focus, choices) = (Focus {}, Choices())
  phrase.pronoun() is not none or not matching(phrase, Context { scene, focus, choices }).is_empty()
}

pub fn is_placed(id: Text, place: Place, anchors: Set<Text>, scene: Scene) -> Bool {
  entry = scene.entries.get(id) else return false
  entry.locations.any(
    location => place.relations.has(location.relation) and anchors.has(location.id)
  )
}

// Returns what the things of the phrases that have this place are on, if its preposition is "on",
// and so forth.
pub fn holders(list: [Phrase], groups: [Set<Text>], place: Place, scene: Scene) -> Set<Text> {
  require groups.size == list.size
  claim every at, phrase in list {
    if phrase.places.has(place) { has_holders(result, groups[at], place, scene) }
  }

  claim every holder in result {
    any at in 0..list.size {
      list[at].places.has(place) and any id in groups[at] { rules.holds(holder, id, place, scene) }
    }
  }

  var found = Set<Text>()
  for at, phrase in list {
    if phrase.places.has(place) { add_holders(edit found, groups[at], place, scene) }
  }

  found
}

pub fn add_holders(edit found: Set<Text>, ids: Set<Text>, place: Place, scene: Scene) {
  claim every id in old found { found.has(id) }
  claim has_holders(found, ids, place, scene)
  claim every holder in found {
    (old found).has(holder) or any id in ids { rules.holds(holder, id, place, scene) }
  }

  for id in ids {
    entry = scene.entries.get(id) else panic("a match is in the scene")
    for location in entry.locations {
      if place.relations.has(location.relation) { found.add(location.id) }
    }
  }
}

pub spec fn has_holders(held: Set<Text>, ids: Set<Text>, place: Place, scene: Scene) -> Bool {
  every id in ids {
    if scene.entries.get(id) is some(entry) {
      every location in entry.locations {
        if place.relations.has(location.relation) { held.has(location.id) }
      }
    }
  }
}
