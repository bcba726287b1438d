// In "turn off the lights in the kitchen, the fan and the hall", the fan fits as a place that has
// no light in it. But it can be turned off, so it was probably meant as a thing, and mustn't be
// passed over in silence.
import ./decisions
import ./lookup
import ./patterns { Traits }
import ./phrases { Phrase, Place }
import ./problems { Problem }
import ./pronouns { Focus }
import ./readings { Reading }
import ./resolve { Context }
import ./scene { Scene }
import ./selections { Selection }
import ./sifting { Fitting }

// Fails if each reading that fits passes over such a place, unless they're to be asked about.
pub fn check(fitting: Fitting, scene: Scene, focus: Focus) fails Problem {
  claim every readings: List<Reading> {
    if fails and decisions.is_sifted(fitting, readings, scene, focus) {
      decisions.pass_over_middle(readings, scene, focus)
    }
  }

  agreeing = match fitting {
    :complete(meanings) => if meanings.size > 1 { return } else { meanings[0].readings }
    :unfinished(unfinished) => unfinished
  }

  var first: Problem? = none
  for reading in agreeing {
    problem = passed_over_by(reading, scene, focus) else return
    if first is none { first = problem }
  }

  if first is some(problem) { fail problem }
}

// Returns the problem for the first empty middle place of a reading that suits its slot.
pub fn passed_over_by(reading: Reading, scene: Scene, focus: Focus) -> Problem? {
  for piece in reading.pieces {
    :slot(slot) = piece else continue
    context = Context { scene, focus, choices: slot.choices }
    if passed_over_in(slot.selection, slot.traits, context) is some(problem) { return problem }
  }

  none
}

pub fn passed_over_in(selection: Selection, traits: Traits, context: Context) -> Problem? {
  if traits.is_empty() { return none }

  // This is much quicker than finding what each place holds, and usually settles it.
  if not selection.any_place(place => has_suitable_middle(place, traits, context)) { return none }

  included = selection.included
  groups = included.map(phrase => lookup.matching(phrase, context))
  asked_for = resolve.without_scenery(included, groups, context.scene)
  if passed_over_in_list(included, asked_for, traits, context) is some(problem) { return problem }
  whole = resolve.union_of(groups)
  selection.exceptions
    .filter_map(list => passed_over_in_list(list, among(whole, list, context), traits, context))
    .first()
}

// Each phrase of the list has the things that it's about in `groups`.
// allow(may-not-terminate): each call is for the anchors of a place in the list before it.
fn passed_over_in_list(
  list: [Phrase],
  groups: [Set<Text>],
  traits: Traits,
  context: Context,
) -> Problem? {
  require groups.size == list.size

  for phrase in list {
    for place in phrase.places {
      held = lookup.holders(list, groups, place, context.scene)
      holding = among(held, place.anchors, context)
      for at, anchor in place.anchors {
        if holding[at].is_empty() and is_suitable_middle(place, at, traits, context) {
          return :not_there("{phrase.blamed().said} {place.said} {anchor.full_text()}")
        }
      }

      if passed_over_in_list(place.anchors, holding, traits, context) is some(problem) {
        return problem
      }
    }
  }

  none
}

fn has_suitable_middle(place: Place, traits: Traits, context: Context) -> Bool {
  for at in 0..place.anchors.size {
    if is_suitable_middle(place, at, traits, context) { return true }
  }

  false
}

fn is_suitable_middle(place: Place, at: Int, traits: Traits, context: Context) -> Bool {
  place.is_middle(at)
    and lookup.matching(place.anchors[at], context)
      .any(id => not context.scene.is_unsuitable(id, traits))
}

// Returns those of the things that fit each phrase.
fn among(ids: Set<Text>, list: [Phrase], context: Context) -> List<Set<Text>> {
  list.map(phrase => lookup.matching(phrase, context).intersection(ids))
}
