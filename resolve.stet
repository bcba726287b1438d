// Decides which things a selection means.
part resolve_counts, resolve_places, proofs/resolve

import ./lookup
import ./patterns { Traits }
import ./phrases { Phrase, Place }
import ./problems { Problem }
import ./pronouns { Focus }
import ./rules { any_means, describes, means }
import ./scene { Scene }
import ./selections { Selection }

// The ids that answers have chosen, by the position of the phrase that was asked about.
pub type Choices = Map<Int, Set<Text>>

pub data Context { scene: read Scene, focus: read Focus, choices: read Choices }

// More things fit the phrase at this position than it asks for.
pub data Doubt {
  at: Int,
  said: Text,
  wanted: Int,
  options: Set<Text>,
  // What an option has to suit, and the things that fit but aren't offered because they don't.
  traits: Traits = [],
  withheld: Set<Text> = Set(),
}

// Whether it's about one of these very phrases, and not about a place of theirs.
pub fn Doubt.is_about_any(self, list: [Phrase]) -> Bool { list.any(phrase => phrase.at == @at) }

// The things of a selection, and those of each of its included phrases.
pub data Meant { ids: Set<Text>, by_phrase: List<Set<Text>> }

// A command may mean anything, though an open-ended phrase such as "the boxes" leaves out the
// things that are spared. An answer may only mean what was offered.
pub type Scope = sparing(Set<Text>) | offered(Set<Text>)

// Returns the things that a selection means.
//
// If it adds a doubt, the result is only all that the selection might mean. It carries on all the
// same, so that nobody is asked a question about a command that can't work. An answer's doubts are
// never asked about, so it leaves out all that its exception might mean.
pub fn resolve(
  selection: Selection,
  scope: Scope,
  context: Context,
  edit doubts: List<Doubt>,
) -> Meant fails Problem {
  claim if succeeds and doubts.size == old doubts.size and scope is :sparing(spared) {
    every id: Text {
      result.ids.has(id) == rules.selects(selection, id, spared.has(id), context)
    }
  }

  claim if succeeds and doubts.size == old doubts.size and scope is :sparing(_) {
    rules.is_settled(selection, context)
  }

  claim if succeeds and scope is :offered(options) {
    every id in result.ids {
      options.has(id) and any_means(selection.included, id, context)
    }
  }

  claim if succeeds and (doubts.size == old doubts.size or scope is :offered(_)) {
    every id in result.ids { not rules.is_excepted(selection.exceptions, id, context) }
  }

  claim if succeeds { selection.included.is_empty() or not result.ids.is_empty() }
  claim if succeeds { is_divided(result, selection.included) }
  claim if succeeds and doubts.size == old doubts.size and scope is :sparing(_) {
    every at, phrase in selection.included {
      every id in result.ids {
        if phrase.quantity != :all and means(phrase, id, context) { result.by_phrase[at].has(id) }
      }
    }
  }

  claim every at in old doubts.size..doubts.size {
    rules.is_about_selection(doubts[at], selection, context)
  }

  doubts_before = doubts.size
  groups = gather(selection.included, scope, context, edit doubts)
  check_included(selection.included, groups, scope, context)
  var excepted = resolve_exceptions(selection, union_of(groups), context, edit doubts)
  if doubts.size > doubts_before and scope is :sparing(_) { excepted.clear() }
  meant = pick_each(selection.included, groups, excepted, scope, context, edit doubts)
  prove if doubts.size == doubts_before and scope is :sparing(_) {
    rules.are_included_settled(selection, context)
  } by {
    included_are_settled(selection, groups, excepted, context)
  }

  meant
}

// Runs a step for its things or its problem, and drops its doubts. That's for looking ahead or
// checking, where a phrase that's in doubt stands for all that it might mean. A doubt that matters
// is raised once, when its phrase is resolved in its turn.
inline fn without_asking<T>(step: fn(edit List<Doubt>) -> T fails Problem) -> T fails Problem {
  var unasked = List<Doubt>()
  step(edit unasked)
}

// Returns the things that fit each phrase.
fn gather(
  included: [Phrase],
  scope: Scope,
  context: Context,
  edit doubts: List<Doubt>,
) -> List<Set<Text>> fails Problem {
  claim adds_doubts(doubts, old doubts, included, context)
  claim if succeeds and doubts.size == old doubts.size and scope is :sparing(_) {
    rules.are_places_settled(included, context)
  }

  claim if succeeds { result.size == included.size }
  claim if succeeds { are_all_present(included, context) }
  claim if succeeds {
    every at, phrase in included {
      every id: Text {
        result[at].has(id) == (is_in_scope(id, scope) and rules.fits(phrase, id, context))
      }
    }
  }

  var groups = List<Set<Text>>()
  for done, phrase in included {
    invariant groups.size == done and every at in 0..done {
      every id: Text {
        groups[at].has(id)
          == (is_in_scope(id, scope) and describes(included[at], id, context.scene, context.focus))
      }
    }

    var matches = lookup.require_matches(phrase, context)
    if scope is :offered(options) { matches.retain_all(options) }
    groups.push(matches)
  }

  filler = filler_for(included, scope)
  narrow_by_places(included, edit groups, context, edit doubts, filler)
  prove if doubts.size == old doubts.size and scope is :sparing(_) and filler == :anything {
    rules.are_places_settled(included, context)
  } by {
    places_are_settled(included, groups, context)
  }

  groups
}

pub fn without_scenery(list: [Phrase], groups: [Set<Text>], scene: Scene) -> List<Set<Text>> {
  require groups.size == list.size

  List.filled_by(
    list.size,
    at => groups[at].filter(id => not is_unnamed_scenery(id, list[at], scene)),
  )
}

pub fn union_of(groups: [Set<Text>]) -> Set<Text> {
  claim every id: Text {
    result.has(id) == any group in groups { group.has(id) }
  }

  var whole = Set<Text>()
  for group in groups { whole.add_all(group) }
  whole
}

// Checks the lists of places against the things that their phrases stand for here.
fn check_included(included: [Phrase], groups: [Set<Text>], scope: Scope, context: Context)
    fails Problem {
  require groups.size == included.size
  claim if succeeds and scope is :sparing(_) and every at, phrase in included {
    every id in groups[at] { rules.fits(phrase, id, context) }
  } {
    rules.do_lists_fit(included, :included, context)
  }

  if not included.any(phrase => phrase.has_place_list()) { return }
  if scope is :offered(_) { return check_place_lists(included, groups, context) }
  check_place_lists(included, without_scenery(included, groups, context.scene), context)
}

// Whether a command's phrases and exceptions all have things in their places, whatever that leaves.
pub fn do_places_fit(selection: Selection, context: Context) -> Bool {
  claim if result { rules.do_places_fit(selection, context) }

  scope = Scope.sparing(Set())
  _ = without_asking(doubts => {
    groups = gather(selection.included, scope, context, edit doubts)
    check_included(selection.included, groups, scope, context)
    resolve_exceptions(selection, union_of(groups), context, edit doubts)
  }) catch _ {
    return false
  }

  true
}

// Returns all that a phrase may mean, as far as the answers have settled it.
pub fn may_mean(phrase: Phrase, context: Context) -> Set<Text> fails Problem {
  if context.choices.get(phrase.at) is some(chosen) { return chosen }
  in_meant_places(phrase, lookup.matching(phrase, context), context)
}

fn is_unnamed_scenery(id: Text, phrase: Phrase, scene: Scene) -> Bool {
  phrase.is_everything() and scene.entries.get(id) is some(entry) and entry.is_scenery
}

// Returns the things of each exception, which are among those that the ones before it leave.
fn resolve_exceptions(
  selection: Selection,
  take whole: Set<Text>,
  context: Context,
  edit doubts: List<Doubt>,
) -> List<Set<Text>> fails Problem {
  spec is_whole = every id: Text {
    (old whole).has(id) == rules.any_fits(selection.included, id, context)
  }

  claim keeps_doubts(doubts, old doubts)
  claim every at in old doubts.size..doubts.size {
    rules.is_about_selection(doubts[at], selection, context)
  }

  claim if succeeds {
    are_excepted(result, selection.exceptions, old whole, context)
  }

  claim if succeeds and doubts.size == old doubts.size and is_whole {
    rules.are_exceptions_settled(selection, context)
  }

  claim if succeeds and is_whole {
    every turn, list in selection.exceptions {
      rules.is_list_placed(list, :excepted(selection, turn), context)
    }
  }

  doubts_before = doubts.size
  var excepted = List<Set<Text>>(), left = whole
  for turn, list in selection.exceptions {
    invariant keeps_doubts(doubts, old doubts)
    invariant every at in doubts_before..doubts.size {
      rules.is_about_selection(doubts[at], selection, context)
    }

    invariant are_excepted(excepted, selection.exceptions[..turn], old whole, context)
    invariant every id in left { (old whole).has(id) }
    invariant every id in old whole { left.has(id) or is_in_any(excepted, id) }
    invariant if doubts.size == doubts_before and is_whole {
      is_remaining(left, selection, turn, context) and every done in 0..turn {
        rules.is_list_settled(selection.exceptions[done], selection, done, context)
      }
    }

    invariant if is_whole {
      every done in 0..turn {
        rules.is_list_placed(selection.exceptions[done], :excepted(selection, done), context)
      }
    }

    prove if doubts.size > doubts_before {
      rules.is_about_selection(doubts[doubts_before], selection, context)
    }

    prove if is_whole {
      every id in left { rules.may_remain(selection, turn, id, context) }
    }

    ids = resolve_exception(list, left, context, edit doubts)

    // An exception that's in doubt may yet leave any of its things.
    if doubts.size == doubts_before { left.remove_all(ids) }
    excepted.push(ids)
  }

  excepted
}

fn resolve_exception(
  list: [Phrase],
  left: Set<Text>,
  context: Context,
  edit doubts: List<Doubt>,
) -> Set<Text> fails Problem {
  claim adds_doubts(doubts, old doubts, list, context)
  claim if succeeds {
    every id: Text {
      result.has(id) == (left.has(id) and any_means(list, id, context))
    }
  }

  claim if succeeds and doubts.size == old doubts.size {
    every selection: Selection {
      every turn: Int {
        if is_remaining(left, selection, turn, context) {
          rules.is_list_settled(list, selection, turn, context)
        }
      }
    }
  }

  claim every standing: rules.Standing {
    if succeeds
        and standing is :excepted(selection, turn)
        and every id in left { rules.may_remain(selection, turn, id, context) } {
      rules.is_list_placed(list, standing, context)
    }
  }

  if list.any(phrase => phrase.has_place_list()) {
    check_place_lists(
      list,
      list.map(phrase => lookup.matching(phrase, context).intersection(left)),
      context,
    )
  }

  var groups = List<Set<Text>>()
  for done, phrase in list {
    invariant groups.size == done and every at in 0..done {
      not groups[at].is_empty() and has_total(list[at], groups[at], context) and every id: Text {
        groups[at].has(id)
          == (left.has(id) and describes(list[at], id, context.scene, context.focus))
      }
    }

    among = lookup.require_matches(phrase, context).intersection(left)

    // The person expects something that isn't so, and may have meant to protect another thing.
    if among.is_empty() { fail :not_among(phrase.blamed().full_text()) }
    check_total_in_place(phrase, among, context)
    groups.push(among)
  }

  excepted = resolve_list(list, edit groups, context, edit doubts)
  prove every at, phrase in list {
    every id: Text {
      groups[at].has(id) == (left.has(id) and rules.fits(phrase, id, context))
    }
  }

  prove every selection: Selection {
    every turn: Int {
      if doubts.size == old doubts.size and is_remaining(left, selection, turn, context) {
        rules.is_list_settled(list, selection, turn, context)
      }
    }
  } by {
    list_is_settled(list, selection, turn, groups, context)
  }

  excepted
}

// Returns what a list of exceptions or anchors means, where each phrase has its matches in
// `groups`.
// allow(may-not-terminate): each call is for the anchors of a place in the list before it.
fn resolve_list(
  list: [Phrase],
  edit groups: List<Set<Text>>,
  context: Context,
  edit doubts: List<Doubt>,
) -> Set<Text> fails Problem {
  require groups.size == list.size
  proved require are_matches(groups, list, context)
  claim adds_doubts(doubts, old doubts, list, context)
  claim if succeeds { are_still_filled(groups, old groups) }
  claim if succeeds { are_narrowed(groups, old groups, list, context) }
  claim if succeeds {
    every id: Text {
      result.has(id)
        == any at in 0..list.size { groups[at].has(id) and is_chosen(list[at], id, context) }
    }
  }

  claim if succeeds and doubts.size == old doubts.size {
    are_placed_alike(groups, list, context) and every at, phrase in list {
      groups[at].is_empty() or is_certain(phrase, groups[at], [], context)
    }
  }

  narrow_by_places(list, edit groups, context, edit doubts)
  var meant = Set<Text>()
  for at, phrase in list {
    // It's for `check_place_lists` to say whether a list can do without an anchor.
    if groups[at].is_empty() { continue }
    lookup.merge(edit meant, pick(phrase, groups[at], [], context, edit doubts))
  }

  meant
}
