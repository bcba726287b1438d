// The terms and lemmas that carry a proof from resolve.stet's sets to the rules of rules.stet.
part of resolve

spec fn is_in_scope(id: Text, scope: Scope) -> Bool {
  if scope is :offered(options) { options.has(id) }
}

// Whether each phrase of a list has a group, of things that it describes.
spec fn are_matches(groups: [Set<Text>], list: [Phrase], context: Context) -> Bool {
  groups.size == list.size and every at, phrase in list {
    every id in groups[at] { describes(phrase, id, context.scene, context.focus) }
  }
}

spec fn are_all_present(list: [Phrase], context: Context) -> Bool {
  every phrase in list {
    any id: Text { describes(phrase, id, context.scene, context.focus) }
  }
}

// Whether each phrase of a list has a group, of things that count for its places.
spec fn stand_for(
  groups: [Set<Text>],
  list: [Phrase],
  standing: rules.Standing,
  context: Context,
) -> Bool {
  groups.size == list.size and every at, phrase in list {
    every id in groups[at] { rules.stands_for(phrase, standing, id, context) }
  }
}

// Whether the groups have kept just those of their things that fit.
spec fn are_narrowed(
  groups: [Set<Text>],
  before: [Set<Text>],
  list: [Phrase],
  context: Context,
) -> Bool {
  groups.size == list.size and before.size == list.size and every at, phrase in list {
    every id: Text {
      groups[at].has(id) == (before[at].has(id) and rules.fits(phrase, id, context))
    }
  }
}

// The same, as far as the first few places go.
spec fn are_narrowed_by(
  places: [Place],
  done: Int,
  groups: [Set<Text>],
  before: [Set<Text>],
  list: [Phrase],
  context: Context,
) -> Bool {
  groups.size == list.size
    and before.size == list.size
    and done <= places.size
    and every at, phrase in list {
      every id: Text {
        groups[at].has(id)
          == (before[at].has(id) and every earlier in 0..done {
            if phrase.places.has(places[earlier]) {
              rules.is_in_meant_place(places[earlier], id, context)
            }
          })
      }
    }
}

spec fn have_all_fitting(groups: [Set<Text>], list: [Phrase], context: Context) -> Bool {
  groups.size == list.size and every at, phrase in list {
    every id: Text {
      if rules.fits(phrase, id, context) { groups[at].has(id) }
    }
  }
}

spec fn are_still_filled(groups: [Set<Text>], before: [Set<Text>]) -> Bool {
  groups.size == before.size
    and every at, group in before { group.is_empty() or not groups[at].is_empty() }
}

spec fn keeps_doubts(doubts: [Doubt], before: [Doubt]) -> Bool {
  before.size <= doubts.size and every at, doubt in before { identical(doubts[at], doubt) }
}

// Whether doubts have only been added, and only about this list.
spec fn adds_doubts(doubts: [Doubt], before: [Doubt], list: [Phrase], context: Context) -> Bool {
  keeps_doubts(doubts, before)
    and every at in before.size..doubts.size { rules.is_about(doubts[at], list, context) }
}

// Whether each phrase has some of the things.
spec fn is_divided(meant: Meant, included: [Phrase]) -> Bool {
  meant.by_phrase.size == included.size and every own in meant.by_phrase {
    not own.is_empty() and every id in own { meant.ids.has(id) }
  }
}

spec fn is_kept(phrase: Phrase, id: Text, scope: Scope, context: Context) -> Bool {
  is_chosen(phrase, id, context)
    and if scope is :sparing(spared) {
      not rules.leaves_out(phrase, id, spared.has(id), context.scene)
    }
}

spec fn is_chosen(phrase: Phrase, id: Text, context: Context) -> Bool {
  if rules.answer_for(phrase, context) is some(chosen) { chosen.has(id) }
}

// Whether a thing that an anchor describes is one of its candidates.
spec fn is_counted(
  id: Text,
  place: Place,
  at: Int,
  held: Set<Text>,
  held_between: Set<Text>,
  context: Context,
) -> Bool {
  anchor = place.anchors.get(at) else return false
  if not place.is_middle(at) { return held.has(id) or anchor.quantity is :exactly(_) }
  held_between.has(id)
    or (anchor.quantity is :exactly(_)
      and any other in held_between { describes(anchor, other, context.scene, context.focus) })
}

// Whether as many of the matches fit as the phrase says there are, unless there are none at all.
spec fn has_total(phrase: Phrase, matches: Set<Text>, context: Context) -> Bool {
  phrase.total <= 0 or matches.is_empty() or any ids: Set<Text> {
    ids.size >= phrase.total and every id: Text {
      ids.has(id) == (matches.has(id) and rules.fits(phrase, id, context))
    }
  }
}

spec fn is_anchor_total_met(anchor: Phrase, context: Context) -> Bool {
  any matches: Set<Text> {
    has_total(anchor, matches, context) and every id: Text {
      matches.has(id) == describes(anchor, id, context.scene, context.focus)
    }
  }
}

spec fn is_in_any(sets: [Set<Text>], id: Text) -> Bool {
  any set in sets { set.has(id) }
}

spec fn is_rest(rest: Set<Text>, ids: Set<Text>, excepted: [Set<Text>]) -> Bool {
  every id: Text {
    rest.has(id) == (ids.has(id) and not is_in_any(excepted, id))
  }
}

// Whether each exception has a set of things that it means, and those up to it have all such
// things.
spec fn are_excepted(
  sets: [Set<Text>],
  exceptions: [List<Phrase>],
  whole: Set<Text>,
  context: Context,
) -> Bool {
  sets.size == exceptions.size and every turn, list in exceptions {
    (every id in sets[turn] { any_means(list, id, context) }) and every id in whole {
      if any_means(list, id, context) {
        any at in 0..=turn { sets[at].has(id) }
      }
    }
  }
}

spec fn is_remaining(ids: Set<Text>, selection: Selection, turn: Int, context: Context) -> Bool {
  every id: Text { ids.has(id) == rules.remains(selection, turn, id, context) }
}

// Whether a phrase's answer is among its candidates, or else they're as many as it asks for.
spec fn is_certain(
  phrase: Phrase,
  candidates: Set<Text>,
  excepted: [Set<Text>],
  context: Context,
) -> Bool {
  if rules.answer_for(phrase, context) is some(chosen) {
    return every id in chosen { candidates.has(id) and not is_in_any(excepted, id) }
  }

  wanted = rules.count_of(phrase) else return true
  any turn in 0..=excepted.size {
    any left: Set<Text> {
      left.size == wanted and is_rest(left, candidates, excepted[..turn])
    }
  }
}

spec fn are_placed_alike(groups: [Set<Text>], list: [Phrase], context: Context) -> Bool {
  every phrase in list {
    every place in phrase.places { is_placed_alike(place, groups, list, context) }
  }
}

// Whether the place is the same one for all the things of the phrases that have it.
spec fn is_placed_alike(
  place: Place,
  groups: [Set<Text>],
  list: [Phrase],
  context: Context,
) -> Bool {
  groups.size == list.size and every first in 0..list.size {
    every second in 0..list.size {
      if list[first].places.has(place) and list[second].places.has(place) {
        every a in groups[first] {
          every b in groups[second] { rules.is_same_place(place, place.anchors, a, b, context) }
        }
      }
    }
  }
}

// Whether the ends of a list agree about two holders, and the rest do if both count for those.
spec fn holders_agree(
  place: Place,
  held_between: Set<Text>,
  a: Text,
  b: Text,
  context: Context,
) -> Bool {
  rules.anchors_agree(rules.ends(place), a, b, context)
    and if held_between.has(a) and held_between.has(b) {
      rules.anchors_agree(place.anchors, a, b, context)
    }
}

proof fn size_is_count(ids: Set<Text>, scene: Scene, test: fn(Text) -> Bool) {
  require every id: Text { ids.has(id) == (scene.entries.has(id) and test(id)) }
  claim ids.size == scene.entries.entry_list().count(entry => test(entry.key))

  passing = scene.entries.entry_list().filter(entry => test(entry.key))
  pigeonhole(passing, entry => entry.key, ids.keys())
  pigeonhole(ids.keys(), id => id, passing.map(entry => entry.key))
}

proof fn phrase_is_settled(
  phrase: Phrase,
  exceptions: [List<Phrase>],
  candidates: Set<Text>,
  excepted: [Set<Text>],
  context: Context,
) {
  require every id: Text { candidates.has(id) == rules.fits(phrase, id, context) }
  require are_excepted(excepted, exceptions, candidates, context)
  require is_certain(phrase, candidates, excepted, context), candidates.size >= phrase.total
  claim rules.is_phrase_settled(phrase, exceptions, context)

  size_is_count(candidates, context.scene, id => rules.fits(phrase, id, context))
  prove every turn in 0..=excepted.size {
    every left: Set<Text> {
      if is_rest(left, candidates, excepted[..turn]) {
        left.size == rules.count_left(phrase, exceptions[..turn], context)
      }
    }
  } by {
    earlier = exceptions[..turn]
    size_is_count(left, context.scene, id => rules.is_left(phrase, earlier, id, context))
  }
}

proof fn exception_is_settled(
  phrase: Phrase,
  selection: Selection,
  turn: Int,
  candidates: Set<Text>,
  context: Context,
) {
  require every id: Text {
    candidates.has(id) == rules.is_among(phrase, selection, turn, id, context)
  }

  require is_certain(phrase, candidates, [], context)
  require not candidates.is_empty(), has_total(phrase, candidates, context)
  claim rules.is_exception_settled(phrase, selection, turn, context)

  prove every left: Set<Text> {
    if every id: Text { left.has(id) == candidates.has(id) } {
      left.size == rules.count_among(phrase, selection, turn, context)
    }
  } by {
    size_is_count(left, context.scene, id => rules.is_among(phrase, selection, turn, id, context))
  }
}

proof fn places_do_agree(list: [Phrase], groups: [Set<Text>], a: Text, b: Text, context: Context) {
  require groups.size == list.size, are_placed_alike(groups, list, context)
  require every at, phrase in list {
    (if rules.fits(phrase, a, context) { groups[at].has(a) })
      and (if rules.fits(phrase, b, context) { groups[at].has(b) })
  }

  claim rules.places_agree(list, a, b, context)
}

proof fn places_are_settled(list: [Phrase], groups: [Set<Text>], context: Context) {
  require have_all_fitting(groups, list, context), are_placed_alike(groups, list, context)
  claim rules.are_places_settled(list, context)

  prove every place: Place {
    every a: Text {
      every b: Text {
        if rules.anchors_agree(place.anchors, a, b, context) {
          rules.anchors_agree(rules.ends(place), a, b, context)
        }
      }
    }
  } by {
    ends_agree(place, a, b, context)
  }
}

proof fn ends_agree(place: Place, a: Text, b: Text, context: Context) {
  require rules.anchors_agree(place.anchors, a, b, context)
  claim rules.anchors_agree(rules.ends(place), a, b, context)
}

proof fn place_is_settled(
  place: Place,
  list: [Phrase],
  held: Set<Text>,
  held_between: Set<Text>,
  context: Context,
) {
  require every id: Text {
    every holder: Text {
      if rules.is_placed_by(place, list, id, context)
          and rules.holds(holder, id, place, context.scene) {
        held.has(holder)
          and if place.anchors.size > 2 and rules.has_say(list, id, context.scene) {
            held_between.has(holder)
          }
      }
    }
  }

  require every a in held {
    every b in held { holders_agree(place, held_between, a, b, context) }
  }

  claim rules.is_place_settled(place, list, context)
}

proof fn included_are_settled(
  selection: Selection,
  groups: [Set<Text>],
  excepted: [Set<Text>],
  context: Context,
) {
  require groups.size == selection.included.size,
    rules.are_places_settled(selection.included, context)
  require every at, phrase in selection.included {
    is_certain(phrase, groups[at], excepted, context)
      and groups[at].size >= phrase.total
      and (every id: Text { groups[at].has(id) == rules.fits(phrase, id, context) })
      and are_excepted(excepted, selection.exceptions, groups[at], context)
  }

  claim rules.are_included_settled(selection, context)

  prove every at, phrase in selection.included {
    rules.is_phrase_settled(phrase, selection.exceptions, context)
  } by {
    phrase_is_settled(phrase, selection.exceptions, groups[at], excepted, context)
  }
}

proof fn list_is_settled(
  list: [Phrase],
  selection: Selection,
  turn: Int,
  groups: [Set<Text>],
  context: Context,
) {
  require groups.size == list.size, are_placed_alike(groups, list, context)
  require every at, phrase in list {
    is_certain(phrase, groups[at], [], context)
      and not groups[at].is_empty()
      and has_total(phrase, groups[at], context)
      and every id: Text {
        groups[at].has(id) == rules.is_among(phrase, selection, turn, id, context)
      }
  }

  claim rules.is_list_settled(list, selection, turn, context)

  prove every at, phrase in list {
    rules.is_exception_settled(phrase, selection, turn, context)
  } by {
    exception_is_settled(phrase, selection, turn, groups[at], context)
  }

  prove every a: Text {
    every b: Text {
      if rules.remains(selection, turn, a, context) and rules.remains(selection, turn, b, context) {
        rules.places_agree(list, a, b, context)
      }
    }
  } by {
    places_do_agree(list, groups, a, b, context)
  }
}

proof fn anchors_are_settled(
  place: Place,
  groups: [Set<Text>],
  held: Set<Text>,
  held_between: Set<Text>,
  a: Text,
  b: Text,
  context: Context,
) {
  require held.has(a),
    held.has(b),
    groups.size == place.anchors.size,
    are_placed_alike(groups, place.anchors, context)
  require every at, anchor in place.anchors {
    (groups[at].is_empty() or is_certain(anchor, groups[at], [], context)) and every id: Text {
      groups[at].has(id)
        == (rules.fits(anchor, id, context)
          and is_counted(id, place, at, held, held_between, context))
    }
  }

  require every anchor in place.anchors { is_anchor_total_met(anchor, context) }
  claim holders_agree(place, held_between, a, b, context)

  is_between = held_between.has(a) and held_between.has(b)
  prove every at, anchor in place.anchors {
    if (is_between or not place.is_middle(at))
        and rules.fits(anchor, a, context)
        and rules.fits(anchor, b, context) {
      rules.is_anchor_settled(anchor, a, b, context)
    }
  } by {
    anchor_is_settled(anchor, groups[at], a, b, context)
  }

  if is_between { places_do_agree(place.anchors, groups, a, b, context) }
  last = groups.size - 1
  end_groups = if groups.size > 2 { [groups[0], groups[last]] } else { groups }
  places_do_agree(rules.ends(place), end_groups, a, b, context)
}

proof fn anchor_is_settled(
  anchor: Phrase,
  candidates: Set<Text>,
  a: Text,
  b: Text,
  context: Context,
) {
  require candidates.has(a), candidates.has(b), is_certain(anchor, candidates, [], context)
  require every id in candidates { rules.fits(anchor, id, context) }
  require is_anchor_total_met(anchor, context)
  require if anchor.quantity is :exactly(_) {
    every id: Text {
      if rules.fits(anchor, id, context) { candidates.has(id) }
    }
  }

  claim rules.is_anchor_settled(anchor, a, b, context)

  prove every left: Set<Text> {
    if every id: Text { left.has(id) == rules.fits(anchor, id, context) } {
      left.size == rules.count_fitting(anchor, context)
    }
  } by {
    size_is_count(left, context.scene, id => rules.fits(anchor, id, context))
  }
}
