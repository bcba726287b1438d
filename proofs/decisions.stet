// Lemmas that a command keeps to its pattern, through its questions and answers to its deed.
part of decisions

pub spec fn is_from(decision: Decision, patterns: [Pattern], scene: Scene) -> Bool {
  match decision {
    :act(deed) => rules.fills_pattern(deed, patterns, scene)
    :ask(query) => follows(query, patterns)
  }
}

pub proof fn keeps_to_patterns(
  decision: Decision,
  readings: [Reading],
  patterns: [Pattern],
  scene: Scene,
  focus: Focus,
) {
  require rules.all_follow(readings, patterns), is_right(decision, readings, scene, focus)
  require every pattern in patterns { rules.has_distinct_slots(pattern) }
  claim is_from(decision, patterns, scene)

  if decision is :act(deed) {
    prove every reading in readings {
      every pattern in patterns {
        if reading.missing.is_empty()
            and rules.follows(reading, pattern)
            and rules.permits(reading, deed, scene, focus) {
          rules.has_shape(deed, pattern) and rules.suits_pattern(deed, pattern, scene)
        }
      }
    } by {
      deed_has_shape(deed, reading, pattern, scene, focus)
    }
  }
}

proof fn deed_has_shape(
  deed: Deed,
  reading: Reading,
  pattern: Pattern,
  scene: Scene,
  focus: Focus,
) {
  require reading.missing.is_empty(),
    rules.has_distinct_slots(pattern),
    rules.follows(reading, pattern),
    rules.permits(reading, deed, scene, focus)
  claim rules.has_shape(deed, pattern) and rules.suits_pattern(deed, pattern, scene)
}

pub proof fn answers_keep_to_patterns(command: [Reading], query: Query, patterns: [Pattern]) {
  require follows(query, patterns), completes(command, query)
  claim rules.all_follow(command, patterns)
}

pub proof fn binding_keeps_the_rest(
  bound: [Reading],
  command: [Reading],
  patterns: [Pattern],
  scene: Scene,
  focus: Focus,
) {
  require binds(bound, command, scene, focus)
  claim if rules.all_follow(command, patterns) { rules.all_follow(bound, patterns) }
  claim if speak_of_lost(command, scene, focus) { speak_of_lost(bound, scene, focus) }
}
