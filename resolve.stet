// Decides which things a selection means.
part proofs/resolve

import ./patterns { Traits }
import ./phrases { Phrase, Place }
import ./problems { Problem }
import ./pronouns { Focus }
import ./rules { any_means, describes, means }
import ./scene { Entry, Scene }
import ./selections { Selection }

// The ids that answers have chosen, by the position of the phrase that was asked about.
pub type Choices = Map<Int, Set<Text>>

pub data Context { scene: read Scene, focus: read Focus, choices: read Choices }

// More things fit the phrase at this position than it asks for.
pub data Doubt {
  at: Int,
  said: Text,
  wanted: Int,
  options: Set<Text>,
  // What an option has to suit, and the things that fit but aren't offered because they don't.
  traits: Traits = [],
  withheld: Set<Text> = Set(),
}

// Whether it's about one of these very phrases, and not about a place of theirs.
pub fn Doubt.is_about_any(self, list: [Phrase]) -> Bool { list.any(phrase => phrase.at == @at) }

// The things of a selection, and those of each of its included phrases.
pub data Meant { ids: Set<Text>, by_phrase: List<Set<Text>> }

// A command may mean anything, though an open-ended phrase such as "the boxes" leaves out the
// things that are spared. An answer may only mean what was offered.
pub type Scope = sparing(Set<Text>) | offered(Set<Text>)

// Returns the things that a selection means.
//
// If it adds a doubt, the result is only all that the selection might mean. It carries on all the
// same, so that nobody is asked a question about a command that can't work. An answer's doubts are
// never asked about, so it leaves out all that its exception might mean.
pub fn resolve(
  selection: Selection,
  scope: Scope,
  context: Context,
  edit doubts: List<Doubt>,
) -> Meant fails Problem {
  claim if succeeds and doubts.size == old doubts.size and scope is :sparing(spared) {
    every id: Text {
      result.ids.has(id) == rules.selects(selection, id, spared.has(id), context)
    }
  }

  claim if succeeds and doubts.size == old doubts.size and scope is :sparing(_) {
    rules.is_settled(selection, context)
  }

  claim if succeeds and scope is :offered(options) {
    every id in result.ids {
      options.has(id) and any_means(selection.included, id, context)
    }
  }

  claim if succeeds and (doubts.size == old doubts.size or scope is :offered(_)) {
    every id in result.ids { not rules.is_excepted(selection.exceptions, id, context) }
  }

  claim if succeeds { selection.included.is_empty() or not result.ids.is_empty() }
  claim if succeeds { is_divided(result, selection.included) }
  claim if succeeds and doubts.size == old doubts.size and scope is :sparing(_) {
    every at, phrase in selection.included {
      every id in result.ids {
        if phrase.quantity != :all and means(phrase, id, context) { result.by_phrase[at].has(id) }
      }
    }
  }

  claim every at in old doubts.size..doubts.size {
    rules.is_about_selection(doubts[at], selection, context)
  }

  doubts_before = doubts.size
  groups = gather(selection.included, scope, context, edit doubts)
  check_included(selection.included, groups, scope, context)
  var excepted = resolve_exceptions(selection, union_of(groups), context, edit doubts)
  if doubts.size > doubts_before and scope is :sparing(_) { excepted.clear() }
  meant = pick_each(selection.included, groups, excepted, scope, context, edit doubts)
  prove if doubts.size == doubts_before and scope is :sparing(_) {
    rules.are_included_settled(selection, context)
  } by {
    included_are_settled(selection, groups, excepted, context)
  }

  meant
}

// Returns the things that fit each phrase.
fn gather(
  included: [Phrase],
  scope: Scope,
  context: Context,
  edit doubts: List<Doubt>,
) -> List<Set<Text>> fails Problem {
  claim adds_doubts(doubts, old doubts, included, context)
  claim if succeeds and doubts.size == old doubts.size and scope is :sparing(_) {
    rules.are_places_settled(included, context)
  }

  claim if succeeds { result.size == included.size }
  claim if succeeds { are_all_present(included, context) }
  claim if succeeds {
    every at, phrase in included {
      every id: Text {
        result[at].has(id) == (is_in_scope(id, scope) and rules.fits(phrase, id, context))
      }
    }
  }

  var groups = List<Set<Text>>()
  for done, phrase in included {
    invariant groups.size == done and every at in 0..done {
      every id: Text {
        groups[at].has(id)
          == (is_in_scope(id, scope) and describes(included[at], id, context.scene, context.focus))
      }
    }

    var matches = require_matches(phrase, context)
    if scope is :offered(options) { matches.retain_all(options) }
    groups.push(matches)
  }

  if scope is :sparing(_) and included.any(may_pass_scenery) {
    narrow_past_scenery(included, edit groups, context, edit doubts)
    return groups
  }

  narrow_by_places(included, edit groups, context, edit doubts)
  prove if doubts.size == old doubts.size and scope is :sparing(_) {
    rules.are_places_settled(included, context)
  } by {
    places_are_settled(included, groups, context)
  }

  groups
}

// In "everything in the kitchen, the garage and the hall", the garage may hold only scenery.
fn may_pass_scenery(phrase: Phrase) -> Bool {
  phrase.is_everything() and phrase.places.any(place => place.anchors.size > 2)
}

// Like `narrow_by_places`, but scenery has no say in what's asked about the middle of a list. It
// stays in its group all the same, since it can be excepted.
fn narrow_past_scenery(
  list: [Phrase],
  edit groups: List<Set<Text>>,
  context: Context,
  edit doubts: List<Doubt>,
) fails Problem {
  require groups.size == list.size
  proved require are_matches(groups, list, context) and have_all_fitting(groups, list, context)
  claim adds_doubts(doubts, old doubts, list, context)
  claim if succeeds { are_narrowed(groups, old groups, list, context) }
  claim if succeeds and doubts.size == old doubts.size { rules.are_places_settled(list, context) }

  var unasked = List<Doubt>()
  places = places_of(list)
  for done, place in places {
    invariant adds_doubts(doubts, old doubts, list, context)
    invariant are_narrowed_by(places, done, groups, old groups, list, context)
    invariant if doubts.size == old doubts.size {
      every earlier in 0..done { rules.is_place_settled(places[earlier], list, context) }
    }

    held = holders(list, groups, place, context.scene)
    counted = holders(list, without_scenery(list, groups, context.scene), place, context.scene)
    _ = resolve_anchors(place, held, counted, context, edit doubts)
    prove if doubts.size == old doubts.size { rules.is_place_settled(place, list, context) } by {
      place_is_settled(place, list, held, counted, context)
    }

    narrow_by_place(list, edit groups, place, context, edit unasked)
  }
}

pub fn without_scenery(list: [Phrase], groups: [Set<Text>], scene: Scene) -> List<Set<Text>> {
  require groups.size == list.size

  List.filled_by(
    list.size,
    at => groups[at].filter(id => not is_unnamed_scenery(id, list[at], scene)),
  )
}

pub fn union_of(groups: [Set<Text>]) -> Set<Text> {
  claim every id: Text {
    result.has(id) == any group in groups { group.has(id) }
  }

  var whole = Set<Text>()
  for group in groups { whole.add_all(group) }
  whole
}

// Checks the lists of places against the things that their phrases stand for here.
fn check_included(included: [Phrase], groups: [Set<Text>], scope: Scope, context: Context)
    fails Problem {
  require groups.size == included.size
  claim if succeeds and scope is :sparing(_) and every at, phrase in included {
    every id in groups[at] { rules.fits(phrase, id, context) }
  } {
    rules.do_lists_fit(included, :included, context)
  }

  if not included.any(phrase => phrase.has_place_list()) { return }
  if scope is :offered(_) { return check_place_lists(included, groups, context) }
  check_place_lists(included, without_scenery(included, groups, context.scene), context)
}

// Fails unless the first and last places of each list hold one of its phrase's things, and the
// others are present. Each phrase has its things in `groups`. Phrases that share a list of places
// count together, as in "the cups and plates on the table and the shelf".
fn check_place_lists(list: [Phrase], groups: [Set<Text>], context: Context) fails Problem {
  require groups.size == list.size
  claim every standing: rules.Standing {
    if succeeds and stand_for(groups, list, standing, context) {
      rules.do_lists_fit(list, standing, context)
    }
  }

  for phrase in list {
    if not phrase.has_place_list() { continue }
    for place in phrase.places { check_place(place, phrase, list, groups, context) }
  }
}

// Checks one place of this phrase of the list.
fn check_place(place: Place, phrase: Phrase, list: [Phrase], groups: [Set<Text>], context: Context)
    fails Problem {
  require groups.size == list.size
  claim if succeeds { rules.do_lists_fit(place.anchors, :anchor, context) }
  claim every standing: rules.Standing {
    if succeeds and stand_for(groups, list, standing, context) {
      rules.do_anchors_fit(place, list, standing, context)
    }
  }

  held = holders(list, groups, place, context.scene)
  anchors = place.anchors.map(anchor => matching(anchor, context))
  for at, anchor in place.anchors {
    invariant every done in 0..at {
      any holder: Text {
        describes(place.anchors[done], holder, context.scene, context.focus)
          and (place.may_be_empty(done) or held.has(holder))
      }
    }

    if anchors[at].has_any(held) { continue }
    if not place.may_be_empty(at) { fail :not_there(phrase.full_text()) }
    check_present(anchor, context)
  }

  prove stand_for(anchors, place.anchors, :anchor, context)
  check_place_lists(place.anchors, anchors, context)
}

// Fails unless there are as many things as the phrase asks for. It doesn't matter which are meant.
fn check_present(phrase: Phrase, context: Context) fails Problem {
  claim if succeeds {
    any id: Text { describes(phrase, id, context.scene, context.focus) }
  }

  var groups: List<Set<Text>> = [require_matches(phrase, context)], unasked = List<Doubt>()
  _ = resolve_list([phrase], edit groups, context, edit unasked)
}

// Whether a command's phrases and exceptions all have things in their places, whatever that leaves.
pub fn do_places_fit(selection: Selection, context: Context) -> Bool {
  claim if result { rules.do_places_fit(selection, context) }

  scope = Scope.sparing(Set())
  var unasked = List<Doubt>()
  {
    groups = gather(selection.included, scope, context, edit unasked)
    check_included(selection.included, groups, scope, context)
    _ = resolve_exceptions(selection, union_of(groups), context, edit unasked)
  } catch _ {
    return false
  }

  true
}

// Returns all that a phrase may mean, as far as the answers have settled it.
pub fn may_mean(phrase: Phrase, context: Context) -> Set<Text> fails Problem {
  if context.choices.get(phrase.at) is some(chosen) { return chosen }
  var groups: List<Set<Text>> = [matching(phrase, context)], unasked = List<Doubt>()
  narrow_by_places([phrase], edit groups, context, edit unasked)
  groups[0]
}

// Whether anything fits the phrase, or might, depending on what a pronoun means.
pub fn may_fit(phrase: Phrase, scene: Scene) -> Bool {
  (focus, choices) = (Focus {}, Choices())
  phrase.pronoun() is not none or not matching(phrase, Context { scene, focus, choices }).is_empty()
}

fn pick_each(
  included: [Phrase],
  groups: [Set<Text>],
  excepted: [Set<Text>],
  scope: Scope,
  context: Context,
  edit doubts: List<Doubt>,
) -> Meant fails Problem {
  require groups.size == included.size
  proved require every at, phrase in included {
    every id in groups[at] { rules.fits(phrase, id, context) }
  }

  claim adds_doubts(doubts, old doubts, included, context)
  claim if succeeds { included.is_empty() or not result.ids.is_empty() }
  claim if succeeds {
    every at, phrase in included { groups[at].size >= phrase.total }
  }

  claim if succeeds {
    every id: Text {
      result.ids.has(id)
        == (not is_in_any(excepted, id) and any at in 0..included.size {
          groups[at].has(id) and is_kept(included[at], id, scope, context)
        })
    }
  }

  claim if succeeds { is_divided(result, included) }
  claim if succeeds {
    every at, phrase in included {
      every id in groups[at] {
        if not is_in_any(excepted, id) and is_kept(phrase, id, scope, context) {
          result.by_phrase[at].has(id)
        }
      }
    }
  }

  claim if succeeds and doubts.size == old doubts.size {
    every at, phrase in included { is_certain(phrase, groups[at], excepted, context) }
  }

  var ids = Set<Text>(), by_phrase = List<Set<Text>>()
  for at, phrase in included {
    check_total(phrase, groups[at], excepted)
    var picked = pick(phrase, groups[at], excepted, context, edit doubts)
    if phrase.quantity == :all and scope is :sparing(spared) {
      picked.retain(id => not spared.has(id) and not is_unnamed_scenery(id, phrase, context.scene))
    }

    if picked.is_empty() { fail :nothing_left(phrase.full_text()) }
    ids.add_all(picked)
    by_phrase.push(picked)
  }

  Meant { ids, by_phrase }
}

fn is_unnamed_scenery(id: Text, phrase: Phrase, scene: Scene) -> Bool {
  phrase.is_everything() and scene.entries.get(id) is some(entry) and entry.is_scenery
}

// Returns the things of each exception, which are among those that the ones before it leave.
fn resolve_exceptions(
  selection: Selection,
  take whole: Set<Text>,
  context: Context,
  edit doubts: List<Doubt>,
) -> List<Set<Text>> fails Problem {
  spec is_whole = every id: Text {
    (old whole).has(id) == rules.any_fits(selection.included, id, context)
  }

  claim keeps_doubts(doubts, old doubts)
  claim every at in old doubts.size..doubts.size {
    rules.is_about_selection(doubts[at], selection, context)
  }

  claim if succeeds {
    are_excepted(result, selection.exceptions, old whole, context)
  }

  claim if succeeds and doubts.size == old doubts.size and is_whole {
    rules.are_exceptions_settled(selection, context)
  }

  claim if succeeds and is_whole {
    every turn, list in selection.exceptions {
      rules.is_list_placed(list, :excepted(selection, turn), context)
    }
  }

  doubts_before = doubts.size
  var excepted = List<Set<Text>>(), left = whole
  for turn, list in selection.exceptions {
    invariant keeps_doubts(doubts, old doubts)
    invariant every at in doubts_before..doubts.size {
      rules.is_about_selection(doubts[at], selection, context)
    }

    invariant are_excepted(excepted, selection.exceptions[..turn], old whole, context)
    invariant every id in left { (old whole).has(id) }
    invariant every id in old whole { left.has(id) or is_in_any(excepted, id) }
    invariant if doubts.size == doubts_before and is_whole {
      is_remaining(left, selection, turn, context) and every done in 0..turn {
        rules.is_list_settled(selection.exceptions[done], selection, done, context)
      }
    }

    invariant if is_whole {
      every done in 0..turn {
        rules.is_list_placed(selection.exceptions[done], :excepted(selection, done), context)
      }
    }

    prove if doubts.size > doubts_before {
      rules.is_about_selection(doubts[doubts_before], selection, context)
    }

    prove if is_whole {
      every id in left { rules.may_remain(selection, turn, id, context) }
    }

    ids = resolve_exception(list, left, context, edit doubts)

    // An exception that's in doubt may yet leave any of its things.
    if doubts.size == doubts_before { left.remove_all(ids) }
    excepted.push(ids)
  }

  excepted
}

fn resolve_exception(
  list: [Phrase],
  left: Set<Text>,
  context: Context,
  edit doubts: List<Doubt>,
) -> Set<Text> fails Problem {
  claim adds_doubts(doubts, old doubts, list, context)
  claim if succeeds {
    every id: Text {
      result.has(id) == (left.has(id) and any_means(list, id, context))
    }
  }

  claim if succeeds and doubts.size == old doubts.size {
    every selection: Selection {
      every turn: Int {
        if is_remaining(left, selection, turn, context) {
          rules.is_list_settled(list, selection, turn, context)
        }
      }
    }
  }

  claim every standing: rules.Standing {
    if succeeds
        and standing is :excepted(selection, turn)
        and every id in left { rules.may_remain(selection, turn, id, context) } {
      rules.is_list_placed(list, standing, context)
    }
  }

  if list.any(phrase => phrase.has_place_list()) {
    check_place_lists(
      list,
      list.map(phrase => matching(phrase, context).intersection(left)),
      context,
    )
  }

  var groups = List<Set<Text>>()
  for done, phrase in list {
    invariant groups.size == done and every at in 0..done {
      not groups[at].is_empty() and has_total(list[at], groups[at], context) and every id: Text {
        groups[at].has(id)
          == (left.has(id) and describes(list[at], id, context.scene, context.focus))
      }
    }

    among = require_matches(phrase, context).intersection(left)

    // The person expects something that isn't so, and may have meant to protect another thing.
    if among.is_empty() { fail :not_among(phrase.blamed().full_text()) }
    check_total_in_place(phrase, among, context)
    groups.push(among)
  }

  excepted = resolve_list(list, edit groups, context, edit doubts)
  prove every at, phrase in list {
    every id: Text {
      groups[at].has(id) == (left.has(id) and rules.fits(phrase, id, context))
    }
  }

  prove every selection: Selection {
    every turn: Int {
      if doubts.size == old doubts.size and is_remaining(left, selection, turn, context) {
        rules.is_list_settled(list, selection, turn, context)
      }
    }
  } by {
    list_is_settled(list, selection, turn, groups, context)
  }

  excepted
}

// Returns what a list of exceptions or anchors means, where each phrase has its matches in
// `groups`.
// allow(may-not-terminate): each call is for the anchors of a place in the list before it.
fn resolve_list(
  list: [Phrase],
  edit groups: List<Set<Text>>,
  context: Context,
  edit doubts: List<Doubt>,
) -> Set<Text> fails Problem {
  require groups.size == list.size
  proved require are_matches(groups, list, context)
  claim adds_doubts(doubts, old doubts, list, context)
  claim if succeeds { are_still_filled(groups, old groups) }
  claim if succeeds { are_narrowed(groups, old groups, list, context) }
  claim if succeeds {
    every id: Text {
      result.has(id)
        == any at in 0..list.size { groups[at].has(id) and is_chosen(list[at], id, context) }
    }
  }

  claim if succeeds and doubts.size == old doubts.size {
    are_placed_alike(groups, list, context) and every at, phrase in list {
      groups[at].is_empty() or is_certain(phrase, groups[at], [], context)
    }
  }

  narrow_by_places(list, edit groups, context, edit doubts)
  var meant = Set<Text>()
  for at, phrase in list {
    // It's for `check_place_lists` to say whether a list can do without an anchor.
    if groups[at].is_empty() { continue }
    merge(edit meant, pick(phrase, groups[at], [], context, edit doubts))
  }

  meant
}

// Settles which table "on the table" means, and keeps the matches that are on that one. A place
// that phrases share is settled once, so that "the cups and plates on the table" has one table.
fn narrow_by_places(
  list: [Phrase],
  edit groups: List<Set<Text>>,
  context: Context,
  edit doubts: List<Doubt>,
) fails Problem {
  require groups.size == list.size
  proved require are_matches(groups, list, context)
  claim adds_doubts(doubts, old doubts, list, context)
  claim if succeeds { are_still_filled(groups, old groups) }
  claim if succeeds { are_narrowed(groups, old groups, list, context) }
  claim if succeeds and doubts.size == old doubts.size { are_placed_alike(groups, list, context) }

  places = places_of(list)
  for done, place in places {
    invariant adds_doubts(doubts, old doubts, list, context) and groups.size == list.size
    invariant are_still_filled(groups, old groups)
    invariant are_narrowed_by(places, done, groups, old groups, list, context)
    invariant if doubts.size == old doubts.size {
      every earlier in 0..done { is_placed_alike(places[earlier], groups, list, context) }
    }

    narrow_by_place(list, edit groups, place, context, edit doubts)
  }
}

fn narrow_by_place(
  list: [Phrase],
  edit groups: List<Set<Text>>,
  place: Place,
  context: Context,
  edit doubts: List<Doubt>,
) fails Problem {
  require groups.size == list.size
  proved require are_matches(groups, list, context)
  claim adds_doubts(doubts, old doubts, place.anchors, context)
  claim if succeeds { are_still_filled(groups, old groups) }
  claim if succeeds {
    every at, phrase in list {
      every id: Text {
        groups[at].has(id)
          == ((old groups)[at].has(id)
            and if phrase.places.has(place) { rules.is_in_meant_place(place, id, context) })
      }
    }
  }

  claim if succeeds and doubts.size == old doubts.size {
    is_placed_alike(place, groups, list, context)
  }

  held = holders(list, groups, place, context.scene)
  prove every at, phrase in list {
    if phrase.places.has(place) {
      every id in groups[at] {
        rules.is_in_place(place, id, context.scene, context.focus) and not held.is_empty()
      }
    }
  }

  if held.is_empty() { return }
  meant = resolve_anchors(place, held, held, context, edit doubts)
  prove every at, phrase in list {
    if phrase.places.has(place) {
      every id in groups[at] {
        is_placed(id, place, meant, context.scene) == rules.is_in_meant_place(place, id, context)
      }
    }
  }

  keep_placed(list, edit groups, place, meant, context.scene)
  check_shared_place(list, groups, place, meant, context.scene)
}

fn places_of(list: [Phrase]) -> List<Place> {
  claim every place in result {
    any phrase in list { phrase.places.has(place) }
  }

  claim every phrase in list {
    every place in phrase.places { result.has(place) }
  }

  var places = List<Place>()
  for phrase in list {
    for place in phrase.places { places.push_unique(place) }
  }

  places
}

// Fails if that leaves a phrase with none of the things that it had.
fn keep_placed(
  list: [Phrase],
  edit groups: List<Set<Text>>,
  place: Place,
  anchors: Set<Text>,
  scene: Scene,
) fails Problem {
  require groups.size == list.size
  claim groups.size == list.size
  claim if succeeds { are_still_filled(groups, old groups) }
  claim if succeeds {
    every at, phrase in list {
      every id: Text {
        groups[at].has(id)
          == ((old groups)[at].has(id)
            and if phrase.places.has(place) { is_placed(id, place, anchors, scene) })
      }
    }
  }

  for at, phrase in list {
    if groups[at].is_empty() or not phrase.places.has(place) { continue }
    groups[at].retain(id => is_placed(id, place, anchors, scene))
    if groups[at].is_empty() { fail :not_there(phrase.full_text()) }
  }
}

// Fails if phrases share a singular place, and none of its candidates holds something of each. No
// choice of one would do, and the place was probably only meant for the last phrase.
fn check_shared_place(
  list: [Phrase],
  groups: [Set<Text>],
  place: Place,
  candidates: Set<Text>,
  scene: Scene,
) fails Problem {
  require groups.size == list.size

  [anchor] = place.anchors[..] else return
  if anchor.quantity != :one or list.count(phrase => phrase.places.has(place)) < 2 { return }
  var common = copy candidates, texts = List<Text>()
  for at, phrase in list {
    if groups[at].is_empty() or not phrase.places.has(place) { continue }
    var held = Set<Text>()
    add_holders(edit held, groups[at], place, scene)
    common.retain_all(held)
    texts.push(phrase.full_text())
  }

  if common.is_empty() { fail :not_there(texts.join(" and ")) }
}

// Returns what a place's anchors mean, where `held` is all that holds one of the things in
// question. For an anchor in the middle of a list, only those in `held_between` count.
fn resolve_anchors(
  place: Place,
  held: Set<Text>,
  held_between: Set<Text>,
  context: Context,
  edit doubts: List<Doubt>,
) -> Set<Text> fails Problem {
  claim adds_doubts(doubts, old doubts, place.anchors, context)
  claim if succeeds {
    every id in held {
      if held_between.has(id) { result.has(id) == any_means(place.anchors, id, context) }
    }
  }

  claim if succeeds and doubts.size == old doubts.size {
    every a in held {
      every b in held { holders_agree(place, held_between, a, b, context) }
    }
  }

  var groups = List<Set<Text>>()
  for done, anchor in place.anchors {
    invariant groups.size == done and every at in 0..done {
      every id: Text {
        groups[at].has(id)
          == (describes(place.anchors[at], id, context.scene, context.focus)
            and is_counted(id, place, at, held, held_between, context))
      }
    }

    var candidates = matching(anchor, context)
    check_total_in_place(anchor, candidates, context)

    // "The box" in "the key in the box" isn't an empty one, but one of "the two boxes" may be. If
    // they all are, in the middle of a list, there's nothing to ask.
    filled = if place.may_be_empty(done) { held_between } else { held }
    is_idle = place.may_be_empty(done) and not candidates.has_any(filled)
    if anchor.quantity is not :exactly(_) or is_idle { candidates.retain_all(filled) }
    groups.push(candidates)
  }

  meant = resolve_list(place.anchors, edit groups, context, edit doubts)

  prove every a in held {
    every b in held {
      if doubts.size == old doubts.size { holders_agree(place, held_between, a, b, context) }
    }
  } by {
    anchors_are_settled(place, groups, held, held_between, a, b, context)
  }

  meant
}

// If fewer than nine things fit "two of the nine boxes", fails as "the nine boxes" would.
fn check_total(phrase: Phrase, candidates: Set<Text>, excepted: [Set<Text>]) fails Problem {
  claim fails == (candidates.size < phrase.total)

  if candidates.size >= phrase.total { return }
  remaining = without(candidates, excepted)
  if remaining.is_empty() { fail :nothing_left(phrase.blamed().full_text()) }
  fail :too_few(phrase.blamed().full_text(), remaining.size)
}

// The same, for matches that may be in places which an answer has passed over.
fn check_total_in_place(phrase: Phrase, matches: Set<Text>, context: Context) fails Problem {
  proved require every id in matches { describes(phrase, id, context.scene, context.focus) }
  claim if succeeds { has_total(phrase, matches, context) }

  if phrase.total == 0 or matches.is_empty() { return }
  var groups: List<Set<Text>> = [matches], unasked = List<Doubt>()
  narrow_by_places([phrase], edit groups, context, edit unasked)
  check_total(phrase, groups[0], [])
}

// Applies a phrase's quantity to the things that fit it, where `excepted` has the things of each
// exception in turn. This is the only place that has a doubt.
fn pick(
  phrase: Phrase,
  candidates: Set<Text>,
  excepted: [Set<Text>],
  context: Context,
  edit doubts: List<Doubt>,
) -> Set<Text> fails Problem {
  proved require every id in candidates { rules.fits(phrase, id, context) }
  claim keeps_doubts(doubts, old doubts)

  // A question offers all that the phrase could mean.
  claim every at in old doubts.size..doubts.size {
    rules.is_doubt_of(doubts[at], phrase, context) and succeeds and doubts[at].options == result
  }

  claim if succeeds {
    every id: Text {
      result.has(id)
        == (candidates.has(id) and not is_in_any(excepted, id) and is_chosen(phrase, id, context))
    }
  }

  claim if succeeds and doubts.size == old doubts.size {
    is_certain(phrase, candidates, excepted, context)
  }

  remaining = without(candidates, excepted)
  wanted = match phrase.quantity {
    :all => return remaining
    :one => 1
    :exactly(count) => count
  }

  if context.choices.get(phrase.at) is some(chosen) {
    if not remaining.has_all(chosen) { fail :changed(phrase.full_text()) }
    return chosen
  }

  // "The two boxes except the small one" may count the boxes before an exception or after it.
  for turn in 0..excepted.size {
    if without(candidates, excepted[..turn]).size == wanted { return remaining }
  }

  if remaining.is_empty() { fail :nothing_left(phrase.full_text()) }
  if remaining.size < wanted { fail :too_few(phrase.full_text(), remaining.size) }
  if remaining.size > wanted {
    doubts.push(Doubt { at: phrase.at, said: phrase.said, wanted, options: remaining })
  }

  remaining
}

fn without(ids: Set<Text>, excepted: [Set<Text>]) -> Set<Text> {
  claim is_rest(result, ids, excepted)

  ids.filter(id => not excepted.any(set => set.has(id)))
}

// Returns every thing that fits all of a phrase's words, whatever its quantity.
pub fn matching(phrase: Phrase, context: Context) -> Set<Text> {
  claim every id: Text {
    result.has(id) == describes(phrase, id, context.scene, context.focus)
  }

  var ids = matching_words(phrase, context)
  for at, place in phrase.places {
    invariant every id: Text {
      ids.has(id)
        == (rules.words_fit(phrase, id, context.scene, context.focus)
          and every done in phrase.places[..at] {
            rules.is_in_place(done, id, context.scene, context.focus)
          })
    }

    anchors = matching_any(place.anchors, context)
    ids.retain(id => is_placed(id, place, anchors, context.scene))
  }

  ids
}

fn matching_any(list: [Phrase], context: Context) -> Set<Text> {
  claim every id: Text {
    result.has(id) == rules.any_describes(list, id, context.scene, context.focus)
  }

  var ids = Set<Text>()
  for phrase in list { merge(edit ids, matching(phrase, context)) }
  ids
}

// A place usually has one anchor, so this doesn't copy the first set.
fn merge(edit ids: Set<Text>, take more: Set<Text>) {
  if ids.is_empty() { ids = more } else { ids.add_all(more) }
}

fn matching_words(phrase: Phrase, context: Context) -> Set<Text> {
  claim every id: Text {
    result.has(id) == rules.words_fit(phrase, id, context.scene, context.focus)
  }

  stand_ins = context.focus.stand_ins(phrase.referent)
  referred = if phrase.has_turned() { stand_ins } else { context.focus.subjects }
  var ids = Set<Text>()
  for id, entry in context.scene.entries {
    if (not phrase.is_pronoun or referred.has(id)) and fits(entry, phrase) { ids.add(id) }
  }

  ids
}

fn fits(entry: Entry, phrase: Phrase) -> Bool {
  match phrase.head {
    :name => entry.is_called(phrase.description)
    :one | :thing => entry.is_described_by(phrase.description)
    :unsaid => entry.is_called(phrase.description) or entry.is_described_by(phrase.description)
  }
}

fn is_placed(id: Text, place: Place, anchors: Set<Text>, scene: Scene) -> Bool {
  entry = scene.entries.get(id) else return false
  entry.locations.any(
    location => place.relations.has(location.relation) and anchors.has(location.id)
  )
}

// Returns what the things of the phrases that have this place are on, if its preposition is "on",
// and so forth.
pub fn holders(list: [Phrase], groups: [Set<Text>], place: Place, scene: Scene) -> Set<Text> {
  require groups.size == list.size
  claim every at, phrase in list {
    if phrase.places.has(place) { has_holders(result, groups[at], place, scene) }
  }

  claim every holder in result {
    any at in 0..list.size {
      list[at].places.has(place) and any id in groups[at] { rules.holds(holder, id, place, scene) }
    }
  }

  var found = Set<Text>()
  for at, phrase in list {
    if phrase.places.has(place) { add_holders(edit found, groups[at], place, scene) }
  }

  found
}

fn add_holders(edit found: Set<Text>, ids: Set<Text>, place: Place, scene: Scene) {
  claim every id in old found { found.has(id) }
  claim has_holders(found, ids, place, scene)
  claim every holder in found {
    (old found).has(holder) or any id in ids { rules.holds(holder, id, place, scene) }
  }

  for id in ids {
    entry = scene.entries.get(id) else panic("a match is in the scene")
    for location in entry.locations {
      if place.relations.has(location.relation) { found.add(location.id) }
    }
  }
}

fn require_matches(phrase: Phrase, context: Context) -> Set<Text> fails Problem {
  ids = matching(phrase, context)
  if ids.is_empty() { fail why_no_match(phrase, context) }
  ids
}

// Blames the smallest part of the phrase that nothing fits.
fn why_no_match(phrase: Phrase, context: Context) -> Problem {
  if matching_words(phrase, context).is_empty() { return :no_such_thing(phrase.blamed().said) }
  for place in phrase.places {
    for anchor in place.anchors {
      if matching(anchor, context).is_empty() { return why_no_match(anchor, context) }
    }
  }

  :not_there(phrase.blamed().full_text())
}
