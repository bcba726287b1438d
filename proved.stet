// What must never happen, in simpler terms than the rules that `hear` claims to keep. A slip in
// rules.stet that let one of these through would be caught here.
import ./outcomes { Deed }
import ./phrases { Phrase }
import ./pronouns { Focus }
import ./readings { Reading, Slot }
import ./resolve { Context }
import ./rules { describes, means }
import ./scene { Scene }
import ./selections { Selection }

// Whether no answer has chosen things for the phrase, or for a phrase in its places.
pub spec fn is_unanswered(phrase: Phrase, context: Context) -> Bool {
  not context.choices.has(phrase.at) and every place in phrase.places {
    every anchor in place.anchors { is_unanswered(anchor, context) }
  }
}

// Only an answer can make a phrase mean less than it describes.
pub proof fn unanswered_means_all(phrase: Phrase, id: Text, context: Context) {
  require is_unanswered(phrase, context)
  claim means(phrase, id, context) == describes(phrase, id, context.scene, context.focus)

  prove every place in phrase.places {
    every anchor in place.anchors {
      every holder: Text {
        means(anchor, holder, context) == describes(anchor, holder, context.scene, context.focus)
      }
    }
  } by {
    unanswered_means_all(anchor, holder, context)
  }
}

// No answer can bring in a thing that's absent, or that the words don't describe.
pub proof fn only_described_is_selected(
  selection: Selection,
  id: Text,
  is_spared: Bool,
  context: Context,
) {
  require rules.selects(selection, id, is_spared, context)
  claim context.scene.entries.has(id)
    and rules.any_describes(selection.included, id, context.scene, context.focus)
}

// Nothing is selected that an exception describes, or that was chosen when I was asked which.
pub proof fn excepted_is_never_selected(
  selection: Selection,
  list: List<Phrase>,
  exception: Phrase,
  id: Text,
  is_spared: Bool,
  context: Context,
) {
  require rules.is_settled(selection, context), rules.selects(selection, id, is_spared, context)
  require selection.exceptions.has(list), list.has(exception)
  claim if is_unanswered(exception, context) {
    not describes(exception, id, context.scene, context.focus)
  }

  claim if rules.answer_for(exception, context) is some(chosen) { not chosen.has(id) }

  if is_unanswered(exception, context) { unanswered_means_all(exception, id, context) }
}

// A singular phrase isn't settled while two things are left for it, until I've been asked about
// that very phrase.
pub proof fn two_things_need_a_question(
  selection: Selection,
  phrase: Phrase,
  a: Text,
  b: Text,
  context: Context,
) {
  require rules.is_settled(selection, context), selection.included.has(phrase)
  require phrase.quantity == :one, not context.choices.has(phrase.at)
  require rules.is_left(phrase, selection.exceptions, a, context),
    rules.is_left(phrase, selection.exceptions, b, context)
  claim a == b
}

// Nor is a singular exception, while it fits two of the things that it's taken from.
pub proof fn two_exceptions_need_a_question(
  selection: Selection,
  turn: Int,
  phrase: Phrase,
  a: Text,
  b: Text,
  context: Context,
) {
  require rules.is_settled(selection, context),
    0 <= turn < selection.exceptions.size,
    selection.exceptions[turn].has(phrase)
  require phrase.quantity == :one, not context.choices.has(phrase.at)
  require rules.is_among(phrase, selection, turn, a, context),
    rules.is_among(phrase, selection, turn, b, context)
  claim a == b
}

// What a phrase means is acted on or listed as skipped, unless it would be left out whatever its
// traits. If the phrase is singular or counted, it's acted on.
pub proof fn nothing_is_dropped_silently(
  reading: Reading,
  slot: Slot,
  phrase: Phrase,
  id: Text,
  deed: Deed,
  scene: Scene,
  focus: Focus,
) {
  spec context = Context { scene, focus, choices: slot.choices }

  require rules.permits(reading, deed, scene, focus)
  require identical(rules.slot_for(reading, :things), slot), slot.selection.included.has(phrase)
  require means(phrase, id, context), not rules.is_excepted(slot.selection.exceptions, id, context)

  claim deed.things.has(id)
    or (phrase.quantity == :all
      and (deed.skipped.has(id)
        or deed.target == id
        or deed.tool == id
        or scene.entries.get(id)?.is_scenery == true))
}

// What's listed as skipped isn't in the action, wasn't excepted, and has none of the slot's traits.
pub proof fn only_the_unsuitable_is_skipped(
  reading: Reading,
  id: Text,
  deed: Deed,
  scene: Scene,
  focus: Focus,
) {
  require rules.permits(reading, deed, scene, focus), deed.skipped.has(id)
  claim not deed.things.has(id) and deed.target != id and deed.tool != id
  claim rules.slot_for(reading, :things) is some(slot)
    and not rules.is_excepted(slot.selection.exceptions, id, Context {
      scene,
      focus,
      choices: slot.choices,
    })
    and not slot.traits.is_empty()
    and scene.entries.get(id) is some(entry)
    and every name in slot.traits { not entry.traits.has(name) }
}

// While a thing that was last spoken of suits the slot, a pronoun there means no other thing.
pub proof fn it_never_turns_from_what_suits(
  reading: Reading,
  slot: Slot,
  pronoun: Phrase,
  suitable: Text,
  id: Text,
  deed: Deed,
  scene: Scene,
  focus: Focus,
) {
  require rules.permits(reading, deed, scene, focus), reading.pieces.has(:slot(slot))
  require slot.selection.included.has(pronoun), pronoun.is_pronoun
  require focus.subjects.has(suitable), rules.suits(suitable, slot.traits, scene)
  require describes(pronoun, id, scene, focus)
  claim focus.subjects.has(id)
}

// A pronoun only means something from the last action, or else from what was mentioned since.
pub proof fn pronouns_mean_nothing_older(
  pronoun: Phrase,
  id: Text,
  deed: Deed,
  mentioned: [Text],
  scene: Scene,
  focus: Focus,
) {
  require pronoun.is_pronoun, describes(pronoun, id, scene, focus)
  claim if rules.remembers(focus, deed) {
    deed.things.has(id) or deed.target == id or deed.tool == id
  }

  claim if rules.is_only_on(focus, mentioned) { mentioned.has(id) }
}
