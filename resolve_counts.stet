// Decides how many of the things that fit a phrase it means, or that there's a doubt.
part of resolve

fn pick_each(
  included: [Phrase],
  groups: [Set<Text>],
  excepted: [Set<Text>],
  scope: Scope,
  context: Context,
  edit doubts: List<Doubt>,
) -> Meant fails Problem {
  require groups.size == included.size
  proved require every at, phrase in included {
    every id in groups[at] { rules.fits(phrase, id, context) }
  }

  claim adds_doubts(doubts, old doubts, included, context)
  claim if succeeds { included.is_empty() or not result.ids.is_empty() }
  claim if succeeds {
    every at, phrase in included { groups[at].size >= phrase.total }
  }

  claim if succeeds {
    every id: Text {
      result.ids.has(id)
        == (not is_in_any(excepted, id) and any at in 0..included.size {
          groups[at].has(id) and is_kept(included[at], id, scope, context)
        })
    }
  }

  claim if succeeds { is_divided(result, included) }
  claim if succeeds {
    every at, phrase in included {
      every id in groups[at] {
        if not is_in_any(excepted, id) and is_kept(phrase, id, scope, context) {
          result.by_phrase[at].has(id)
        }
      }
    }
  }

  claim if succeeds and doubts.size == old doubts.size {
    every at, phrase in included { is_certain(phrase, groups[at], excepted, context) }
  }

  var ids = Set<Text>(), by_phrase = List<Set<Text>>()
  for at, phrase in included {
    check_total(phrase, groups[at], excepted)
    var picked = pick(phrase, groups[at], excepted, context, edit doubts)
    if phrase.quantity == :all and scope is :sparing(spared) {
      picked.retain(id => not spared.has(id) and not is_unnamed_scenery(id, phrase, context.scene))
    }

    if picked.is_empty() { fail :nothing_left(phrase.full_text()) }
    ids.add_all(picked)
    by_phrase.push(picked)
  }

  Meant { ids, by_phrase }
}

// Applies a phrase's quantity to the things that fit it, where `excepted` has the things of each
// exception in turn. This is the only place that has a doubt.
fn pick(
  phrase: Phrase,
  candidates: Set<Text>,
  excepted: [Set<Text>],
  context: Context,
  edit doubts: List<Doubt>,
) -> Set<Text> fails Problem {
  proved require every id in candidates { rules.fits(phrase, id, context) }
  claim keeps_doubts(doubts, old doubts)

  // A question offers all that the phrase could mean.
  claim every at in old doubts.size..doubts.size {
    rules.is_doubt_of(doubts[at], phrase, context) and succeeds and doubts[at].options == result
  }

  claim if succeeds {
    every id: Text {
      result.has(id)
        == (candidates.has(id) and not is_in_any(excepted, id) and is_chosen(phrase, id, context))
    }
  }

  claim if succeeds and doubts.size == old doubts.size {
    is_certain(phrase, candidates, excepted, context)
  }

  remaining = without(candidates, excepted)
  wanted = match phrase.quantity {
    :all => return remaining
    :one => 1
    :exactly(count) => count
  }

  if context.choices.get(phrase.at) is some(chosen) {
    if not remaining.has_all(chosen) { fail :changed(phrase.full_text()) }
    return chosen
  }

  // "The two boxes except the small one" may count the boxes before an exception or after it.
  for turn in 0..excepted.size {
    if without(candidates, excepted[..turn]).size == wanted { return remaining }
  }

  if remaining.is_empty() { fail :nothing_left(phrase.full_text()) }
  if remaining.size < wanted { fail :too_few(phrase.full_text(), remaining.size) }
  if remaining.size > wanted {
    doubts.push(Doubt { at: phrase.at, said: phrase.said, wanted, options: remaining })
  }

  remaining
}

fn without(ids: Set<Text>, excepted: [Set<Text>]) -> Set<Text> {
  claim is_rest(result, ids, excepted)

  ids.filter(id => not excepted.any(set => set.has(id)))
}

// If fewer than nine things fit "two of the nine boxes", fails as "the nine boxes" would.
fn check_total(phrase: Phrase, candidates: Set<Text>, excepted: [Set<Text>]) fails Problem {
  claim fails == (candidates.size < phrase.total)

  if candidates.size >= phrase.total { return }
  remaining = without(candidates, excepted)
  if remaining.is_empty() { fail :nothing_left(phrase.blamed().full_text()) }
  fail :too_few(phrase.blamed().full_text(), remaining.size)
}

// The same, for matches that may be in places which an answer has passed over.
fn check_total_in_place(phrase: Phrase, matches: Set<Text>, context: Context) fails Problem {
  proved require every id in matches { describes(phrase, id, context.scene, context.focus) }
  claim if succeeds { has_total(phrase, matches, context) }

  if phrase.total == 0 or matches.is_empty() { return }
  check_total(phrase, in_meant_places(phrase, matches, context), [])
}
