// What it means for words to fit a thing, and for a deed to fit a reading and its pattern. The
// claims of other modules are written in these terms. None of this is compiled, and it calls none
// of the code that it judges.
import ./outcomes { Deed }
import ./patterns { Part, Pattern, Role }
import ./phrases { Phrase, Place }
import ./pronouns { Focus }
import ./readings { Piece, Reading, Slot }
import ./resolve { Context, Doubt }
import ./scene { Entry, Scene }
import ./selections { Selection }
import ./words { Term }

// Whether each word is part of one of these adjectives, which was said in full.
pub spec fn are_adjectives(said: [Text], adjectives: [Term]) -> Bool {
  every at in 0..said.size { is_in_adjective(said, at, adjectives) }
}

pub spec fn is_in_adjective(said: [Text], at: Int, adjectives: [Term]) -> Bool {
  any start in 0..said.size {
    any adjective in adjectives {
      start <= at < start + adjective.size and said[start..].starts_with(adjective)
    }
  }
}

pub spec fn are_adjectives_and_name(said: [Text], entry: Entry) -> Bool {
  any name in entry.names {
    said.ends_with(name) and are_adjectives(said[..said.size - name.size], entry.adjectives)
  }
}

pub spec fn words_fit(phrase: Phrase, id: Text, scene: Scene, focus: Focus) -> Bool {
  entry = scene.entries.get(id) else return false
  is_named = phrase.head is :name | :unsaid and are_adjectives_and_name(phrase.description, entry)
  is_described = phrase.head != :name and are_adjectives(phrase.description, entry.adjectives)
  (is_named or is_described) and (refers_to(phrase, id, focus) or not phrase.is_pronoun)
}

pub spec fn refers_to(pronoun: Phrase, id: Text, focus: Focus) -> Bool {
  if not has_turned(pronoun) { return focus.subjects.has(id) }
  (pronoun.referent != :tool and focus.target?.id == id)
    or (pronoun.referent != :target and focus.tool?.id == id)
}

pub spec fn has_turned(phrase: Phrase) -> Bool { phrase.referent is not :unbound | :subjects }

// Whether the thing is present, and fits every word of the phrase and of its places.
pub spec fn describes(phrase: Phrase, id: Text, scene: Scene, focus: Focus) -> Bool {
  words_fit(phrase, id, scene, focus)
    and every place in phrase.places { is_in_place(place, id, scene, focus) }
}

pub spec fn is_in_place(place: Place, id: Text, scene: Scene, focus: Focus) -> Bool {
  entry = scene.entries.get(id) else return false
  any location in entry.locations {
    place.relations.has(location.relation)
      and any_describes(place.anchors, location.id, scene, focus)
  }
}

pub spec fn any_describes(list: [Phrase], id: Text, scene: Scene, focus: Focus) -> Bool {
  any phrase in list { describes(phrase, id, scene, focus) }
}

// What an answer has chosen for this very phrase. One about its place doesn't count.
pub spec fn answer_for(phrase: Phrase, context: Context) -> Set<Text>? {
  if phrase.quantity == :all { none } else { context.choices.get(phrase.at) }
}

// Whether the phrase describes the thing, with each place as the answers have settled it.
pub spec fn fits(phrase: Phrase, id: Text, context: Context) -> Bool {
  describes(phrase, id, context.scene, context.focus)
    and every place in phrase.places { is_in_meant_place(place, id, context) }
}

pub spec fn is_in_meant_place(place: Place, id: Text, context: Context) -> Bool {
  entry = context.scene.entries.get(id) else return false
  any location in entry.locations {
    place.relations.has(location.relation) and any_means(place.anchors, location.id, context)
  }
}

// Whether the thing fits the phrase, and no answer has passed it over.
pub spec fn means(phrase: Phrase, id: Text, context: Context) -> Bool {
  fits(phrase, id, context) and if answer_for(phrase, context) is some(chosen) { chosen.has(id) }
}

pub spec fn any_fits(list: [Phrase], id: Text, context: Context) -> Bool {
  any phrase in list { fits(phrase, id, context) }
}

pub spec fn any_means(list: [Phrase], id: Text, context: Context) -> Bool {
  any phrase in list { means(phrase, id, context) }
}

// A plural with no number leaves out what's spared, which is the action's target and tool, and
// "everything" leaves out scenery too.
pub spec fn leaves_out(phrase: Phrase, id: Text, is_spared: Bool, scene: Scene) -> Bool {
  is_scenery = scene.entries.get(id) is some(entry) and entry.is_scenery
  is_everything = phrase.description.is_empty() and not phrase.is_pronoun
  phrase.quantity == :all and (is_spared or (is_everything and is_scenery))
}

pub spec fn is_excepted(exceptions: [List<Phrase>], id: Text, context: Context) -> Bool {
  any list in exceptions { any_means(list, id, context) }
}

// Rules 1 and 3 of NOTES.md. These are all the things of a selection, and the only ones.
pub spec fn selects(selection: Selection, id: Text, is_spared: Bool, context: Context) -> Bool {
  not is_excepted(selection.exceptions, id, context) and any phrase in selection.included {
    means(phrase, id, context) and not leaves_out(phrase, id, is_spared, context.scene)
  }
}

// How many things a phrase asks for, unless that's all of them.
pub spec fn count_of(phrase: Phrase) -> Int? {
  match phrase.quantity {
    :one => 1
    :exactly(count) => count
    :all => none
  }
}

// Whether the thing could be meant by the phrase, given the exceptions to it.
pub spec fn is_left(
  phrase: Phrase,
  exceptions: [List<Phrase>],
  id: Text,
  context: Context,
) -> Bool {
  fits(phrase, id, context) and not is_excepted(exceptions, id, context)
}

// Whether the thing is one of those that the exception at this turn is taken from.
pub spec fn remains(selection: Selection, turn: Int, id: Text, context: Context) -> Bool {
  any_fits(selection.included, id, context)
    and every at, list in selection.exceptions { at >= turn or not any_means(list, id, context) }
}

// Whether the thing could be meant by a phrase of the exception at this turn.
pub spec fn is_among(
  phrase: Phrase,
  selection: Selection,
  turn: Int,
  id: Text,
  context: Context,
) -> Bool {
  fits(phrase, id, context) and remains(selection, turn, id, context)
}

pub spec fn count_fitting(phrase: Phrase, context: Context) -> Int {
  context.scene.entries.entry_list().count(entry => fits(phrase, entry.key, context))
}

pub spec fn count_left(phrase: Phrase, exceptions: [List<Phrase>], context: Context) -> Int {
  context.scene.entries.entry_list().count(entry => is_left(phrase, exceptions, entry.key, context))
}

pub spec fn count_among(phrase: Phrase, selection: Selection, turn: Int, context: Context) -> Int {
  context.scene.entries.entry_list()
    .count(entry => is_among(phrase, selection, turn, entry.key, context))
}

// Rule 2, and its like for counts: nothing in the selection is left to a guess.
pub spec fn is_settled(selection: Selection, context: Context) -> Bool {
  are_included_settled(selection, context) and are_exceptions_settled(selection, context)
}

pub spec fn are_included_settled(selection: Selection, context: Context) -> Bool {
  (every phrase in selection.included { is_phrase_settled(phrase, selection.exceptions, context) })
    and are_places_settled(selection.included, context)
}

pub spec fn are_places_settled(included: [Phrase], context: Context) -> Bool {
  every phrase in included {
    every place in phrase.places { is_place_settled(place, included, context) }
  }
}

// Whether the place is the same one for all the things of the phrases that have it.
pub spec fn is_place_settled(place: Place, included: [Phrase], context: Context) -> Bool {
  every a: Text {
    every b: Text {
      if is_placed_by(place, included, a, context) and is_placed_by(place, included, b, context) {
        have_say = has_say(included, a, context.scene) and has_say(included, b, context.scene)
        is_same_place(place, if have_say { place.anchors } else { ends(place) }, a, b, context)
      }
    }
  }
}

pub spec fn is_placed_by(place: Place, included: [Phrase], id: Text, context: Context) -> Bool {
  any phrase in included { phrase.places.has(place) and fits(phrase, id, context) }
}

// A place's anchors, without those in the middle of a list.
pub spec fn ends(place: Place) -> [Phrase] {
  size = place.anchors.size
  if size > 2 { [place.anchors[0], place.anchors[size - 1]] } else { place.anchors }
}

// Scenery has no say in the middle of a list, where it's left out of "everything".
pub spec fn has_say(included: [Phrase], id: Text, scene: Scene) -> Bool {
  not any phrase in included {
    leaves_out(phrase, id, false, scene) and any place in phrase.places { place.anchors.size > 2 }
  }
}

pub spec fn are_exceptions_settled(selection: Selection, context: Context) -> Bool {
  every turn, list in selection.exceptions { is_list_settled(list, selection, turn, context) }
}

pub spec fn is_list_settled(
  list: [Phrase],
  selection: Selection,
  turn: Int,
  context: Context,
) -> Bool {
  (every phrase in list { is_exception_settled(phrase, selection, turn, context) })
    and every a: Text {
      every b: Text {
        if remains(selection, turn, a, context) and remains(selection, turn, b, context) {
          places_agree(list, a, b, context)
        }
      }
    }
}

// All that was chosen for it still fits, or else just as many things fit as it asks for. They may
// be counted before the exceptions, between them or after them. "Two of the nine" needs nine to
// fit.
pub spec fn is_phrase_settled(
  phrase: Phrase,
  exceptions: [List<Phrase>],
  context: Context,
) -> Bool {
  if count_fitting(phrase, context) < phrase.total { return false }
  if answer_for(phrase, context) is some(chosen) {
    return every id in chosen { is_left(phrase, exceptions, id, context) }
  }

  wanted = count_of(phrase) else return true
  any turn in 0..=exceptions.size { count_left(phrase, exceptions[..turn], context) == wanted }
}

pub spec fn is_exception_settled(
  phrase: Phrase,
  selection: Selection,
  turn: Int,
  context: Context,
) -> Bool {
  if count_among(phrase, selection, turn, context) < phrase.total { return false }
  if answer_for(phrase, context) is some(chosen) {
    return every id in chosen { is_among(phrase, selection, turn, id, context) }
  }

  wanted = count_of(phrase) else return true
  count_among(phrase, selection, turn, context) == wanted
}

// Whether two things that fit phrases of a list are in the same place, wherever one place was said
// for both. They may be one thing, since it can have two locations.
pub spec fn places_agree(list: [Phrase], a: Text, b: Text, context: Context) -> Bool {
  every first in list {
    every second in list {
      if fits(first, a, context) and fits(second, b, context) {
        every place in first.places {
          if second.places.has(place) { is_same_place(place, place.anchors, a, b, context) }
        }
      }
    }
  }
}

// Whether they are as far as these of the place's anchors go.
pub spec fn is_same_place(
  place: Place,
  anchors: [Phrase],
  a: Text,
  b: Text,
  context: Context,
) -> Bool {
  every under_a: Text {
    every under_b: Text {
      if holds(under_a, a, place, context.scene) and holds(under_b, b, place, context.scene) {
        anchors_agree(anchors, under_a, under_b, context)
      }
    }
  }
}

// Whether the thing is on the holder, if the place's preposition is "on", and so forth.
pub spec fn holds(holder: Text, id: Text, place: Place, scene: Scene) -> Bool {
  entry = scene.entries.get(id) else return false
  any location in entry.locations {
    location.id == holder and place.relations.has(location.relation)
  }
}

pub spec fn anchors_agree(anchors: [Phrase], a: Text, b: Text, context: Context) -> Bool {
  places_agree(anchors, a, b, context) and every anchor in anchors {
    if fits(anchor, a, context) and fits(anchor, b, context) {
      is_anchor_settled(anchor, a, b, context)
    }
  }
}

// Here `a` and `b` both fit the anchor, and hold things that are in question.
pub spec fn is_anchor_settled(anchor: Phrase, a: Text, b: Text, context: Context) -> Bool {
  if count_fitting(anchor, context) < anchor.total { return false }
  if answer_for(anchor, context) is some(chosen) {
    return every id in chosen { fits(anchor, id, context) }
  }

  match anchor.quantity {
    :one => a == b
    :exactly(count) => count_fitting(anchor, context) == count
    :all => true
  }
}

// Whether the doubt is about an unanswered phrase in the list or its places. It wants as many
// things as that phrase does, and has more than that to choose from, which all fit.
pub spec fn is_about(doubt: Doubt, list: [Phrase], context: Context) -> Bool {
  claim if result {
    doubt.options.size > doubt.wanted and doubt.traits.is_empty()
  }

  any phrase in list {
    is_doubt_of(doubt, phrase, context)
      or any place in phrase.places { is_about(doubt, place.anchors, context) }
  }
}

pub spec fn is_about_selection(doubt: Doubt, selection: Selection, context: Context) -> Bool {
  is_about(doubt, selection.included, context)
    or any list in selection.exceptions { is_about(doubt, list, context) }
}

pub spec fn is_doubt_of(doubt: Doubt, phrase: Phrase, context: Context) -> Bool {
  doubt.at == phrase.at
    and answer_for(phrase, context) is none
    and count_of(phrase) == doubt.wanted
    and doubt.options.size > doubt.wanted
    and doubt.traits.is_empty()
    and every id in doubt.options { fits(phrase, id, context) }
}

pub spec fn may_doubt(
  reading: Reading,
  field: Role,
  doubt: Doubt,
  scene: Scene,
  focus: Focus,
) -> Bool {
  slot = slot_for(reading, field) else return false
  any whole: Doubt {
    is_about_selection(whole, slot.selection, Context { scene, focus, choices: slot.choices })
      and offers(doubt, whole, slot, scene)
  }
}

// Whether a question offers enough of a doubt's things. It only holds back those that don't suit,
// and holds back all of those if it's about an included phrase.
pub spec fn offers(doubt: Doubt, whole: Doubt, slot: Slot, scene: Scene) -> Bool {
  is_included = any phrase in slot.selection.included { phrase.at == doubt.at }
  doubt.at == whole.at
    and doubt.wanted == whole.wanted
    and doubt.options.size >= doubt.wanted
    and (every id in doubt.options {
      whole.options.has(id)
        and if is_included and scene.entries.has(id) { suits(id, slot.traits, scene) }
    })
    and every id in whole.options { doubt.options.has(id) or not suits(id, slot.traits, scene) }
}

// Whether the phrase at this position is in one of the selection's places, however deep.
pub spec fn has_place_at(selection: Selection, at: Int) -> Bool {
  (any phrase in selection.included { has_anchor_at(phrase, at) })
    or any list in selection.exceptions {
      any phrase in list { has_anchor_at(phrase, at) }
    }
}

pub spec fn has_anchor_at(phrase: Phrase, at: Int) -> Bool {
  any place in phrase.places {
    any anchor in place.anchors { anchor.at == at or has_anchor_at(anchor, at) }
  }
}

// Whether each phrase of a selection has a thing in its places, and each list of places fits.
pub spec fn do_places_fit(selection: Selection, context: Context) -> Bool {
  (every phrase in selection.included {
    any id: Text { describes(phrase, id, context.scene, context.focus) }
  })
    and do_lists_fit(selection.included, :included, context)
    and every turn, list in selection.exceptions {
      is_list_placed(list, :excepted(selection, turn), context)
    }
}

// Where a phrase stands, which says what things count for its places. An exception has its turn.
pub type Standing = included | excepted(Selection, Int) | anchor

pub spec fn stands_for(phrase: Phrase, standing: Standing, id: Text, context: Context) -> Bool {
  describes(phrase, id, context.scene, context.focus) and match standing {
    :included => fits(phrase, id, context) and not leaves_out(phrase, id, false, context.scene)
    :excepted(selection, turn) => may_remain(selection, turn, id, context)
    :anchor => true
  }
}

// While there may be a question to ask, it isn't known what the earlier exceptions take out.
pub spec fn may_remain(selection: Selection, turn: Int, id: Text, context: Context) -> Bool {
  remains(selection, turn, id, context)
    or (any_fits(selection.included, id, context)
      and any doubt: Doubt { is_about_selection(doubt, selection, context) })
}

pub spec fn is_list_placed(list: [Phrase], standing: Standing, context: Context) -> Bool {
  do_lists_fit(list, standing, context) and every phrase in list {
    any id: Text { stands_for(phrase, standing, id, context) }
  }
}

// Whether each list of places that these phrases have fits, however deep it is.
pub spec fn do_lists_fit(list: [Phrase], standing: Standing, context: Context) -> Bool {
  every phrase in list {
    if has_place_list(phrase) {
      every place in phrase.places {
        do_anchors_fit(place, list, standing, context)
          and do_lists_fit(place.anchors, :anchor, context)
      }
    }
  }
}

pub spec fn has_place_list(phrase: Phrase) -> Bool {
  any place in phrase.places {
    place.anchors.size > 1 or any anchor in place.anchors { has_place_list(anchor) }
  }
}

// Each anchor is present, and the first and last hold a thing of a phrase that has the place.
pub spec fn do_anchors_fit(
  place: Place,
  list: [Phrase],
  standing: Standing,
  context: Context,
) -> Bool {
  every at, anchor in place.anchors {
    any holder: Text {
      describes(anchor, holder, context.scene, context.focus)
        and (0 < at < place.anchors.size - 1 or holds_any(holder, place, list, standing, context))
    }
  }
}

pub spec fn holds_any(
  holder: Text,
  place: Place,
  list: [Phrase],
  standing: Standing,
  context: Context,
) -> Bool {
  any phrase in list {
    phrase.places.has(place) and any id: Text {
      stands_for(phrase, standing, id, context) and holds(holder, id, place, context.scene)
    }
  }
}

// Whether the subjects are these and no others, with no target or tool beside them.
pub spec fn is_only_on(focus: Focus, ids: [Text]) -> Bool {
  (every id: Text { focus.subjects.has(id) == ids.has(id) })
    and focus.target is none
    and focus.tool is none
}

// Rule 10. The subjects are the deed's things, or else its target or tool, and nothing is left of
// an earlier deed.
pub spec fn remembers(focus: Focus, deed: Deed) -> Bool {
  subject = deed.target else deed.tool
  focus.target?.id == deed.target and focus.tool?.id == deed.tool and every id: Text {
    focus.subjects.has(id)
      == if deed.things.is_empty() { subject == id } else { deed.things.has(id) }
  }
}

// What a bare "it" means, if it's said now in a slot that has these traits.
pub spec fn it_means(id: Text, traits: [Text], scene: Scene, focus: Focus) -> Bool {
  has_stand_in = (focus.target is some(target) and may_stand_in(target.id, traits, scene, focus))
    or (focus.tool is some(tool) and may_stand_in(tool.id, traits, scene, focus))
  if has_stand_in { may_stand_in(id, traits, scene, focus) } else { focus.subjects.has(id) }
}

pub spec fn may_stand_in(id: Text, traits: [Text], scene: Scene, focus: Focus) -> Bool {
  may_turn(traits, scene, focus)
    and (focus.target?.id == id or focus.tool?.id == id)
    and scene.entries.has(id)
    and suits(id, traits, scene)
}

pub spec fn may_turn(traits: [Text], scene: Scene, focus: Focus) -> Bool {
  every id, _ in focus.subjects { scene.entries.has(id) and not suits(id, traits, scene) }
}

// Rule 9.
pub spec fn turns_rightly(reading: Reading, scene: Scene, focus: Focus) -> Bool {
  every piece in reading.pieces {
    if piece is :slot(slot) {
      every phrase in slot.selection.included {
        if has_turned(phrase) { may_turn(slot.traits, scene, focus) }
      }
    }
  }
}

// Rule 4. Any pronoun needs all the subjects, and an "it" needs all that it has turned to as well.
pub spec fn has_lost_pronoun(reading: Reading, scene: Scene, focus: Focus) -> Bool {
  has_pronoun(reading)
    and (is_lost(focus, scene) or any piece in reading.pieces {
      piece is :slot(slot)
        and any phrase in slot.selection.included { has_lost_stand_in(phrase, scene, focus) }
    })
}

pub spec fn has_lost_stand_in(phrase: Phrase, scene: Scene, focus: Focus) -> Bool {
  has_turned(phrase) and any id: Text { refers_to(phrase, id, focus) and not scene.entries.has(id) }
}

pub spec fn is_lost(focus: Focus, scene: Scene) -> Bool {
  any id, _ in focus.subjects { not scene.entries.has(id) }
}

pub spec fn phrase_has_pronoun(phrase: Phrase) -> Bool {
  phrase.is_pronoun or any place in phrase.places { place_has_pronoun(place) }
}

pub spec fn place_has_pronoun(place: Place) -> Bool {
  any anchor in place.anchors { phrase_has_pronoun(anchor) }
}

pub spec fn selection_has_pronoun(selection: Selection) -> Bool {
  (any phrase in selection.included { phrase_has_pronoun(phrase) })
    or any list in selection.exceptions {
      any phrase in list { phrase_has_pronoun(phrase) }
    }
}

pub spec fn has_pronoun(reading: Reading) -> Bool {
  any piece in reading.pieces {
    piece is :slot(slot) and selection_has_pronoun(slot.selection)
  }
}

// Whether a reading needs no question, and a deed has just what its slots mean. Of the things, it
// acts on those that suit and lists the others as skipped, which is rule 8.
pub spec fn permits(reading: Reading, deed: Deed, scene: Scene, focus: Focus) -> Bool {
  deed.verb == reading.verb
    and not has_lost_pronoun(reading, scene, focus)
    and (not has_pronoun(reading) or turns_rightly(reading, scene, focus))
    and is_filled(reading, :things, deed.things.size)
    and is_filled(reading, :target, Int(deed.target is not none))
    and is_filled(reading, :tool, Int(deed.tool is not none))
    and is_field_settled(reading, :things, scene, focus)
    and is_field_settled(reading, :target, scene, focus)
    and is_field_settled(reading, :tool, scene, focus)
    and (every id: Text {
      is_spared = deed.target == id or deed.tool == id
      is_meant = fills(reading, :things, id, is_spared, scene, focus)
      deed.things.has(id) == (is_meant and suits_field(reading, :things, id, scene))
        and deed.skipped.has(id) == (is_meant and not suits_field(reading, :things, id, scene))
    })
    and (every id in deed.skipped { may_skip(reading, :things, id, scene, focus) })
    and (if deed.target is some(id) { suits_field(reading, :target, id, scene) })
    and (if deed.tool is some(id) { suits_field(reading, :tool, id, scene) })
    and (every id: Text {
      (deed.target == id) == fills(reading, :target, id, false, scene, focus)
    })
    and (every id: Text {
      (deed.tool == id) == fills(reading, :tool, id, false, scene, focus)
    })
}

pub spec fn suits_field(reading: Reading, field: Role, id: Text, scene: Scene) -> Bool {
  if slot_for(reading, field) is some(slot) { suits(id, slot.traits, scene) }
}

// Only a slot for several things skips any, and never one that a singular or counted phrase means.
pub spec fn may_skip(reading: Reading, field: Role, id: Text, scene: Scene, focus: Focus) -> Bool {
  slot = slot_for(reading, field) else return false
  context = Context { scene, focus, choices: slot.choices }
  slot.role == :things and every phrase in slot.selection.included {
    phrase.quantity == :all or not means(phrase, id, context)
  }
}

// Whether a field may have this many things.
pub spec fn is_filled(reading: Reading, field: Role, count: Int) -> Bool {
  slot = slot_for(reading, field) else return count == 0
  (count > 0 or slot.selection.included.is_empty()) and (count <= 1 or slot.role == :things)
}

pub spec fn is_field_settled(reading: Reading, field: Role, scene: Scene, focus: Focus) -> Bool {
  slot = slot_for(reading, field) else return true
  is_settled(slot.selection, Context { scene, focus, choices: slot.choices })
}

pub spec fn fills(
  reading: Reading,
  field: Role,
  id: Text,
  is_spared: Bool,
  scene: Scene,
  focus: Focus,
) -> Bool {
  slot = slot_for(reading, field) else return false
  selects(slot.selection, id, is_spared, Context { scene, focus, choices: slot.choices })
}

pub spec fn is_for(role: Role, field: Role) -> Bool {
  if role == :thing { field == :things } else { role == field }
}

// A pattern has at most one slot for each field of an action.
pub spec fn slot_for(reading: Reading, field: Role) -> Slot? {
  at = try reading.pieces.find_where(piece => piece is :slot(slot) and is_for(slot.role, field))
  if reading.pieces[at] is :slot(slot) { slot } else { none }
}

// Whether a pattern of the deed's verb has a slot for just those fields that aren't empty, and each
// thing suits its slot.
pub spec fn fills_pattern(deed: Deed, patterns: [Pattern], scene: Scene) -> Bool {
  any pattern in patterns {
    has_shape(deed, pattern) and suits_pattern(deed, pattern, scene)
  }
}

// Rule 7.
pub spec fn suits_pattern(deed: Deed, pattern: Pattern, scene: Scene) -> Bool {
  every part in pattern.parts {
    if part is :slot(role, traits) {
      match role {
        :thing | :things => every id in deed.things { suits(id, traits, scene) }
        :target => deed.target is some(id) and suits(id, traits, scene)
        :tool => deed.tool is some(id) and suits(id, traits, scene)
      }
    }
  }
}

pub spec fn suits(id: Text, traits: [Text], scene: Scene) -> Bool {
  traits.is_empty()
    or (scene.entries.get(id) is some(entry) and any own in entry.traits { traits.has(own) })
}

pub spec fn has_shape(deed: Deed, pattern: Pattern) -> Bool {
  deed.verb == pattern.verb
    and (deed.things.size > 0) == (has_slot(pattern, :things) or has_slot(pattern, :thing))
    and (deed.things.size <= 1 or has_slot(pattern, :things))
    and (deed.target is not none) == has_slot(pattern, :target)
    and (deed.tool is not none) == has_slot(pattern, :tool)
}

pub spec fn has_slot(pattern: Pattern, role: Role) -> Bool {
  any part in pattern.parts { part is :slot(own, _) and own == role }
}

pub spec fn has_distinct_slots(pattern: Pattern) -> Bool {
  every field: Role {
    pattern.parts.count(part => part is :slot(role, _) and is_for(role, field)) <= 1
  }
}

// Whether the reading has a piece for each part of the pattern, up to those that are missing.
pub spec fn follows(reading: Reading, pattern: Pattern) -> Bool {
  reading.verb == pattern.verb
    and are_pieces_for(reading.pieces, pattern.parts)
    and reading.missing == pattern.parts[reading.pieces.size..]
}

pub spec fn are_pieces_for(pieces: [Piece], parts: [Part]) -> Bool {
  pieces.size <= parts.size and every at, piece in pieces { is_piece_for(piece, parts[at]) }
}

pub spec fn is_piece_for(piece: Piece, part: Part) -> Bool {
  match piece {
    :word(word) => part is :word(choices) and choices.has(word)
    :slot(slot) => part is :slot(role, traits)
      and role == slot.role
      and traits == slot.traits
      and not slot.selection.included.is_empty()
  }
}

pub spec fn all_follow(readings: [Reading], patterns: [Pattern]) -> Bool {
  every reading in readings {
    any pattern in patterns { follows(reading, pattern) }
  }
}

// Whether nothing has been chosen, so that each singular phrase and count has yet to be met.
pub spec fn are_unanswered(pieces: [Piece]) -> Bool {
  every piece in pieces {
    if piece is :slot(slot) { slot.choices.is_empty() }
  }
}

// Whether a reading is the start of a command with more words read, and perhaps late exceptions.
pub spec fn continues(reading: Reading, start: Reading) -> Bool {
  added = reading.pieces.size - start.pieces.size
  reading.verb == start.verb
    and 0 <= added <= start.missing.size
    and reading.missing == start.missing[added..]
    and every at, piece in reading.pieces {
      if at < start.pieces.size {
        is_kept(piece, start.pieces[at])
      } else {
        is_piece_for(piece, start.missing[at - start.pieces.size])
          and if piece is :slot(slot) { slot.choices.is_empty() }
      }
    }
}

// Only the things can change, since a late exception is theirs.
pub spec fn is_kept(piece: Piece, before: Piece) -> Bool {
  identical(piece, before)
    or (piece is :slot(slot)
      and before is :slot(earlier)
      and slot.role == earlier.role
      and slot.traits == earlier.traits
      and is_for(slot.role, :things)
      and identical(slot.choices, earlier.choices)
      and adds_exception(slot.selection, earlier.selection))
}

// No exception that the selection had is lost or changed.
pub spec fn adds_exception(selection: Selection, before: Selection) -> Bool {
  keeps_phrases(selection.included, before.included)
    and before.exceptions.is_prefix_of(selection.exceptions)
}

// An exception may bring one more place for each phrase, as in "except the lamp from the table".
// It may also say what a bare "all" is of, as in "all but one box".
pub spec fn keeps_phrases(list: [Phrase], before: [Phrase]) -> Bool {
  list.size == before.size and every at, phrase in list {
    (phrase == Phrase { ..before[at], places: phrase.places } or is_all_of(phrase, before[at]))
      and before[at].places.is_prefix_of(phrase.places)
  }
}

pub spec fn is_all_of(phrase: Phrase, before: Phrase) -> Bool {
  before.said == "all"
    and before.description.is_empty()
    and not before.is_pronoun
    and before.places.is_empty()
    and phrase == Phrase {
      ..before,
      is_pronoun: phrase.is_pronoun,
      description: phrase.description,
      head: phrase.head,
      places: phrase.places,
      kind_said: phrase.kind_said,
    }
}

pub spec fn all_continue(readings: [Reading], starts: [Reading]) -> Bool {
  every reading in readings {
    any start in starts { continues(reading, start) }
  }
}

pub spec fn are_present(deed: Deed, scene: Scene) -> Bool {
  (every id in deed.things { scene.entries.has(id) })
    and (if deed.target is some(target) { scene.entries.has(target) })
    and (if deed.tool is some(tool) { scene.entries.has(tool) })
}
