// Lemmas about readings that are continued in several steps.
part of readings

proof fn continues_through(last: Reading, middle: Reading, first: Reading) {
  require rules.continues(last, middle), rules.continues(middle, first)
  claim rules.continues(last, first)
}

proof fn all_continue_through(last: [Reading], middle: [Reading], first: [Reading]) {
  require rules.all_continue(last, middle), rules.all_continue(middle, first)
  claim rules.all_continue(last, first)

  prove every c in last {
    every b in middle {
      every a in first {
        if rules.continues(c, b) and rules.continues(b, a) { rules.continues(c, a) }
      }
    }
  } by {
    continues_through(c, b, a)
  }
}
