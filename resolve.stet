// Decides which things a selection means.
import ./phrases { Phrase, Place }
import ./problems { Mention, Problem }
import ./rules { describes }
import ./scene { Entry, Scene }
import ./selections { Selection }

// What a pronoun refers to: each id, with words for its thing in case that has gone.
pub type Focus = Map<Text, Text>

// The ids that answers have chosen, by the position of the phrase that was asked about.
pub type Choices = Map<Int, Set<Text>>

pub data Context { scene: read Scene, focus: read Focus, choices: read Choices }

// More things fit the phrase at this position than it asks for.
pub data Doubt { at: Int, said: Text, wanted: Int, options: Set<Text> }

// A command may mean anything, though an open-ended phrase such as "the boxes" leaves out the
// things that are spared. An answer may only mean what was offered.
pub type Scope = sparing(Set<Text>) | offered(Set<Text>)

// Returns the things that a selection means.
//
// If it adds a doubt, the result is only all that the selection might mean. It carries on all the
// same, so that nobody is asked a question about a command that can't work.
pub fn resolve(
  selection: Selection,
  scope: Scope,
  context: Context,
  edit doubts: List<Doubt>,
) -> Set<Text> fails Problem {
  doubts_before = doubts.size
  var groups = List<Set<Text>>(), whole = Set<Text>()
  for phrase in selection.included {
    var matches = require_matches(phrase, context)
    if scope is :offered(options) { matches.retain_all(options) }
    group = narrow_by_places(phrase, matches, context, edit doubts)
    whole.add_all(group)
    groups.push(group)
  }

  var excepted = resolve_exceptions(selection.excepted, whole, context, edit doubts)
  if doubts.size > doubts_before { excepted.clear() }

  var ids = Set<Text>()
  for at, phrase in selection.included {
    var picked = pick(phrase, groups[at], excepted, context.choices, edit doubts)
    if phrase.quantity == :all and scope is :sparing(spared) {
      picked.retain(id => not spared.has(id) and not is_unnamed_scenery(id, phrase, context.scene))
    }

    if picked.is_empty() { fail :nothing_left(phrase.full_text()) }
    ids.add_all(picked)
  }

  ids
}

fn is_unnamed_scenery(id: Text, phrase: Phrase, scene: Scene) -> Bool {
  phrase.description.is_empty()
    and not phrase.is_pronoun
    and scene.entries.get(id) is some(entry)
    and entry.is_scenery
}

fn resolve_exceptions(
  exceptions: [Phrase],
  whole: Set<Text>,
  context: Context,
  edit doubts: List<Doubt>,
) -> Set<Text> fails Problem {
  var excepted = Set<Text>()
  for phrase in exceptions {
    among = require_matches(phrase, context).intersection(whole)

    // The person expects something that isn't so, and may have meant to protect another thing.
    if among.is_empty() { fail :not_among(phrase.full_text()) }
    excepted.add_all(resolve_phrase(phrase, among, context, edit doubts))
  }

  excepted
}

fn resolve_phrase(
  phrase: Phrase,
  among: Set<Text>,
  context: Context,
  edit doubts: List<Doubt>,
) -> Set<Text> fails Problem {
  candidates = narrow_by_places(phrase, among, context, edit doubts)
  pick(phrase, candidates, Set(), context.choices, edit doubts)
}

// Settles which table "on the table" means, and keeps the matches that are on that one.
fn narrow_by_places(
  phrase: Phrase,
  matches: Set<Text>,
  context: Context,
  edit doubts: List<Doubt>,
) -> Set<Text> fails Problem {
  var ids = copy matches
  for place in phrase.places {
    var anchors = matching(place.anchor, context)

    // "The box" in "the key in the box" isn't an empty one, but one of "the two boxes" may be.
    if place.anchor.quantity is not :exactly(_) {
      anchors.retain_all(holders(ids, place, context.scene))
    }

    if anchors.is_empty() { fail :not_there(phrase.full_text()) }

    meant = resolve_phrase(place.anchor, anchors, context, edit doubts)
    ids.retain(id => is_placed(id, place, meant, context.scene))
    if ids.is_empty() { fail :not_there(phrase.full_text()) }
  }

  ids
}

// Applies a phrase's quantity to the things that fit it. This is the only place that has a doubt.
fn pick(
  phrase: Phrase,
  candidates: Set<Text>,
  excepted: Set<Text>,
  choices: Choices,
  edit doubts: List<Doubt>,
) -> Set<Text> fails Problem {
  remaining = candidates.difference(excepted)
  wanted = match phrase.quantity {
    :all => return remaining
    :one => 1
    :exactly(count) => count
  }

  if choices.get(phrase.at) is some(chosen) {
    if not remaining.has_all(chosen) { fail :changed(phrase.full_text()) }
    return chosen
  }

  // "The two boxes except the small one" may count the boxes before the exception or after it.
  if candidates.size == wanted { return remaining }
  if remaining.is_empty() { fail :nothing_left(phrase.full_text()) }
  if remaining.size < wanted { fail :too_few(phrase.full_text(), remaining.size) }
  if remaining.size > wanted {
    doubts.push(Doubt { at: phrase.at, said: phrase.said, wanted, options: remaining })
  }

  remaining
}

// Returns every thing that fits all of a phrase's words, whatever its quantity.
pub fn matching(phrase: Phrase, context: Context) -> Set<Text> {
  claim every id: Text {
    result.has(id) == describes(phrase, id, context.scene, context.focus)
  }

  var ids = matching_words(phrase, context)
  for at, place in phrase.places {
    invariant every id: Text {
      ids.has(id)
        == (rules.words_fit(phrase, id, context.scene, context.focus)
          and every done in phrase.places[..at] {
            rules.is_in_place(done, id, context.scene, context.focus)
          })
    }

    anchors = matching(place.anchor, context)
    ids.retain(id => is_placed(id, place, anchors, context.scene))
  }

  ids
}

fn matching_words(phrase: Phrase, context: Context) -> Set<Text> {
  claim every id: Text {
    result.has(id) == rules.words_fit(phrase, id, context.scene, context.focus)
  }

  var ids = Set<Text>()
  for id, entry in context.scene.entries {
    if (not phrase.is_pronoun or context.focus.has(id)) and fits(entry, phrase) { ids.add(id) }
  }

  ids
}

fn fits(entry: Entry, phrase: Phrase) -> Bool {
  match phrase.head {
    :name => entry.is_called(phrase.description)
    :one | :thing => entry.is_described_by(phrase.description)
    :unsaid => entry.is_called(phrase.description) or entry.is_described_by(phrase.description)
  }
}

fn is_placed(id: Text, place: Place, anchors: Set<Text>, scene: Scene) -> Bool {
  entry = scene.entries.get(id) else return false
  entry.locations.any(
    location => place.relations.has(location.relation) and anchors.has(location.id)
  )
}

// Returns what these things are on, if the place's preposition is "on", and so forth.
fn holders(ids: Set<Text>, place: Place, scene: Scene) -> Set<Text> {
  var found = Set<Text>()
  for id in ids {
    entry = scene.entries.get(id) else panic("a match is in the scene")
    for location in entry.locations {
      if place.relations.has(location.relation) { found.add(location.id) }
    }
  }

  found
}

fn require_matches(phrase: Phrase, context: Context) -> Set<Text> fails Problem {
  ids = matching(phrase, context)
  if ids.is_empty() { fail why_no_match(phrase, context) }
  ids
}

// Blames the smallest part of the phrase that nothing fits.
fn why_no_match(phrase: Phrase, context: Context) -> Problem {
  if matching_words(phrase, context).is_empty() { return :no_such_thing(phrase.said) }
  for place in phrase.places {
    if matching(place.anchor, context).is_empty() { return why_no_match(place.anchor, context) }
  }

  :not_there(phrase.full_text())
}

// Fails if there's a pronoun and any of what it refers to has gone. Callers check this before they
// resolve anything, so that no other problem or question hides it.
pub fn check_pronoun(pronoun: Text?, focus: Focus, scene: Scene) fails Problem {
  said = pronoun else return
  if focus.is_empty() { fail :nothing_mentioned(said) }
  var gone = List<Mention>()
  for id, text in focus {
    if not scene.entries.has(id) { gone.push(Mention { id, text }) }
  }

  if not gone.is_empty() { fail :gone(gone) }
}
