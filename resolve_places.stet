// Decides which things a phrase's places mean, and checks its lists of places.
part of resolve

// What a middle place has to hold before it's asked about. In "everything in the kitchen, the
// garage and the hall", it doesn't matter which garage is meant if they only hold scenery.
type Filler = anything | more_than_scenery

fn filler_for(included: [Phrase], scope: Scope) -> Filler {
  is_everything_in_middle = included.any(
    phrase => phrase.is_everything() and phrase.places.any(place => place.has_middle())
  )
  if scope is :sparing(_) and is_everything_in_middle { :more_than_scenery } else { :anything }
}

// Settles which table "on the table" means, and keeps the matches that are on that one. A place
// that phrases share is settled once, so that "the cups and plates on the table" has one table.
fn narrow_by_places(
  list: [Phrase],
  edit groups: List<Set<Text>>,
  context: Context,
  edit doubts: List<Doubt>,
  filler: Filler = :anything,
) fails Problem {
  require groups.size == list.size
  proved require are_matches(groups, list, context)
  claim adds_doubts(doubts, old doubts, list, context)
  claim if succeeds { are_still_filled(groups, old groups) }
  claim if succeeds { are_narrowed(groups, old groups, list, context) }
  claim if succeeds and doubts.size == old doubts.size {
    match filler {
      :anything => are_placed_alike(groups, list, context)
      :more_than_scenery => if have_all_fitting(old groups, list, context) {
        rules.are_places_settled(list, context)
      }
    }
  }

  places = places_of(list)
  for done, place in places {
    invariant adds_doubts(doubts, old doubts, list, context) and groups.size == list.size
    invariant are_still_filled(groups, old groups)
    invariant are_narrowed_by(places, done, groups, old groups, list, context)
    invariant if doubts.size == old doubts.size {
      every earlier in 0..done {
        match filler {
          :anything => is_placed_alike(places[earlier], groups, list, context)
          :more_than_scenery => if have_all_fitting(old groups, list, context) {
            rules.is_place_settled(places[earlier], list, context)
          }
        }
      }
    }

    narrow_by_place(list, edit groups, place, context, edit doubts, filler)
  }
}

fn narrow_by_place(
  list: [Phrase],
  edit groups: List<Set<Text>>,
  place: Place,
  context: Context,
  edit doubts: List<Doubt>,
  filler: Filler,
) fails Problem {
  require groups.size == list.size
  proved require are_matches(groups, list, context)
  claim adds_doubts(doubts, old doubts, place.anchors, context)
  claim if succeeds { are_still_filled(groups, old groups) }
  claim if succeeds {
    every at, phrase in list {
      every id: Text {
        groups[at].has(id)
          == ((old groups)[at].has(id)
            and if phrase.places.has(place) { rules.is_in_meant_place(place, id, context) })
      }
    }
  }

  claim if succeeds and doubts.size == old doubts.size {
    match filler {
      :anything => is_placed_alike(place, groups, list, context)
      :more_than_scenery => if have_all_fitting(old groups, list, context) {
        rules.is_place_settled(place, list, context)
      }
    }
  }

  held = lookup.holders(list, groups, place, context.scene)
  prove every at, phrase in list {
    if phrase.places.has(place) {
      every id in groups[at] {
        rules.is_in_place(place, id, context.scene, context.focus) and not held.is_empty()
      }
    }
  }

  if held.is_empty() { return }
  meant = match filler {
    :anything => resolve_anchors(place, held, held, context, edit doubts)
    :more_than_scenery => resolve_past_scenery(place, held, list, groups, context, edit doubts)
  }

  prove every at, phrase in list {
    if phrase.places.has(place) {
      every id in groups[at] {
        lookup.is_placed(id, place, meant, context.scene)
          == rules.is_in_meant_place(place, id, context)
      }
    }
  }

  prove if doubts.size == old doubts.size and filler == :anything {
    is_placed_alike(place, groups, list, context)
  }

  keep_placed(list, edit groups, place, meant, context.scene)
  check_shared_place(list, groups, place, meant, context.scene)
}

// Returns those of a phrase's matches that aren't in places which an answer has passed over.
fn in_meant_places(phrase: Phrase, take matches: Set<Text>, context: Context) -> Set<Text>
    fails Problem {
  proved require every id in matches { describes(phrase, id, context.scene, context.focus) }
  claim if succeeds {
    every id: Text {
      result.has(id) == ((old matches).has(id) and rules.fits(phrase, id, context))
    }
  }

  var groups: List<Set<Text>> = [matches]
  without_asking(doubts => narrow_by_places([phrase], edit groups, context, edit doubts))
  groups.remove(0)
}

fn places_of(list: [Phrase]) -> List<Place> {
  claim every place in result {
    any phrase in list { phrase.places.has(place) }
  }

  claim every phrase in list {
    every place in phrase.places { result.has(place) }
  }

  var places = List<Place>()
  for phrase in list {
    for place in phrase.places { places.push_unique(place) }
  }

  places
}

// Fails if that leaves a phrase with none of the things that it had.
fn keep_placed(
  list: [Phrase],
  edit groups: List<Set<Text>>,
  place: Place,
  anchors: Set<Text>,
  scene: Scene,
) fails Problem {
  require groups.size == list.size
  claim groups.size == list.size
  claim if succeeds { are_still_filled(groups, old groups) }
  claim if succeeds {
    every at, phrase in list {
      every id: Text {
        groups[at].has(id)
          == ((old groups)[at].has(id)
            and if phrase.places.has(place) { lookup.is_placed(id, place, anchors, scene) })
      }
    }
  }

  for at, phrase in list {
    if groups[at].is_empty() or not phrase.places.has(place) { continue }
    groups[at].retain(id => lookup.is_placed(id, place, anchors, scene))
    if groups[at].is_empty() { fail :not_there(phrase.full_text()) }
  }
}

// Fails if phrases share a singular place, and none of its candidates holds something of each. No
// choice of one would do, and the place was probably only meant for the last phrase.
fn check_shared_place(
  list: [Phrase],
  groups: [Set<Text>],
  place: Place,
  candidates: Set<Text>,
  scene: Scene,
) fails Problem {
  require groups.size == list.size

  [anchor] = place.anchors[..] else return
  if anchor.quantity != :one or list.count(phrase => phrase.places.has(place)) < 2 { return }
  var common = copy candidates, texts = List<Text>()
  for at, phrase in list {
    if groups[at].is_empty() or not phrase.places.has(place) { continue }
    var held = Set<Text>()
    lookup.add_holders(edit held, groups[at], place, scene)
    common.retain_all(held)
    texts.push(phrase.full_text())
  }

  if common.is_empty() { fail :not_there(texts.join(" and ")) }
}

// Returns what a place's anchors mean, where scenery has no say in what's asked about a middle
// place. One that only holds scenery is meant all the same, since that can be excepted.
fn resolve_past_scenery(
  place: Place,
  held: Set<Text>,
  list: [Phrase],
  groups: [Set<Text>],
  context: Context,
  edit doubts: List<Doubt>,
) -> Set<Text> fails Problem {
  require groups.size == list.size
  proved require every at, phrase in list {
    if phrase.places.has(place) { lookup.has_holders(held, groups[at], place, context.scene) }
  }

  claim adds_doubts(doubts, old doubts, place.anchors, context)
  claim if succeeds {
    every id in held { result.has(id) == any_means(place.anchors, id, context) }
  }

  claim if succeeds and doubts.size == old doubts.size and have_all_fitting(groups, list, context) {
    rules.is_place_settled(place, list, context)
  }

  scene = context.scene
  held_between = lookup.holders(list, without_scenery(list, groups, scene), place, scene)
  _ = resolve_anchors(place, held, held_between, context, edit doubts)
  prove if doubts.size == old doubts.size and have_all_fitting(groups, list, context) {
    rules.is_place_settled(place, list, context)
  } by {
    place_is_settled(place, list, held, held_between, context)
  }

  without_asking(unasked => resolve_anchors(place, held, held, context, edit unasked))
}

// Returns what a place's anchors mean, where `held` is all that holds one of the things in
// question. For a middle place, only those in `held_between` count.
fn resolve_anchors(
  place: Place,
  held: Set<Text>,
  held_between: Set<Text>,
  context: Context,
  edit doubts: List<Doubt>,
) -> Set<Text> fails Problem {
  claim adds_doubts(doubts, old doubts, place.anchors, context)
  claim if succeeds {
    every id in held {
      if held_between.has(id) { result.has(id) == any_means(place.anchors, id, context) }
    }
  }

  claim if succeeds and doubts.size == old doubts.size {
    every a in held {
      every b in held { holders_agree(place, held_between, a, b, context) }
    }
  }

  var groups = List<Set<Text>>()
  for done, anchor in place.anchors {
    invariant groups.size == done and every at in 0..done {
      every id: Text {
        groups[at].has(id)
          == (describes(place.anchors[at], id, context.scene, context.focus)
            and is_counted(id, place, at, held, held_between, context))
      }
    }

    var candidates = lookup.matching(anchor, context)
    check_total_in_place(anchor, candidates, context)

    // "The box" in "the key in the box" isn't an empty one, but one of "the two boxes" may be. If
    // they all are, in the middle of a list, there's nothing to ask.
    filled = if place.is_middle(done) { held_between } else { held }
    is_idle = place.is_middle(done) and not candidates.has_any(filled)
    if anchor.quantity is not :exactly(_) or is_idle { candidates.retain_all(filled) }
    groups.push(candidates)
  }

  meant = resolve_list(place.anchors, edit groups, context, edit doubts)

  prove every a in held {
    every b in held {
      if doubts.size == old doubts.size { holders_agree(place, held_between, a, b, context) }
    }
  } by {
    anchors_are_settled(place, groups, held, held_between, a, b, context)
  }

  meant
}

// Fails unless the first and last places of each list hold one of its phrase's things, and the
// others are present. Each phrase has its things in `groups`. Phrases that share a list of places
// count together, as in "the cups and plates on the table and the shelf".
fn check_place_lists(list: [Phrase], groups: [Set<Text>], context: Context) fails Problem {
  require groups.size == list.size
  claim every standing: rules.Standing {
    if succeeds and stand_for(groups, list, standing, context) {
      rules.do_lists_fit(list, standing, context)
    }
  }

  for phrase in list {
    if not phrase.has_place_list() { continue }
    for place in phrase.places { check_place(place, phrase, list, groups, context) }
  }
}

// Checks one place of this phrase of the list.
fn check_place(place: Place, phrase: Phrase, list: [Phrase], groups: [Set<Text>], context: Context)
    fails Problem {
  require groups.size == list.size
  claim if succeeds { rules.do_lists_fit(place.anchors, :anchor, context) }
  claim every standing: rules.Standing {
    if succeeds and stand_for(groups, list, standing, context) {
      rules.do_anchors_fit(place, list, standing, context)
    }
  }

  held = lookup.holders(list, groups, place, context.scene)
  anchors = place.anchors.map(anchor => lookup.matching(anchor, context))
  for at, anchor in place.anchors {
    invariant every done in 0..at {
      any holder: Text {
        describes(place.anchors[done], holder, context.scene, context.focus)
          and (place.is_middle(done) or held.has(holder))
      }
    }

    if anchors[at].has_any(held) { continue }
    if not place.is_middle(at) { fail :not_there(phrase.full_text()) }
    check_present(anchor, context)
  }

  prove stand_for(anchors, place.anchors, :anchor, context)
  check_place_lists(place.anchors, anchors, context)
}

// Fails unless there are as many things as the phrase asks for. It doesn't matter which are meant.
fn check_present(phrase: Phrase, context: Context) fails Problem {
  claim if succeeds {
    any id: Text { describes(phrase, id, context.scene, context.focus) }
  }

  var groups: List<Set<Text>> = [lookup.require_matches(phrase, context)]
  _ = without_asking(doubts => resolve_list([phrase], edit groups, context, edit doubts))
}
