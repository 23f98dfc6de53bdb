// The lemmas behind planning.stet's claims. They carry what needs.stet claims of granted lemmas
// over to the waiting rules that some of those stand for.
part of planning

// These are today's rules, and then each waiting one with its approval as one more premise.
spec fn Aim.is_gated(self, gated: Theory) -> Bool {
  gated.size == @today.size + @waiting.size
    and gated.rules.size == @today.rules.size + @waiting.size
    and (every at, rule in @today.rules { gated.rules[at] == rule })
    and every at, rule in @waiting {
      is_gate_of(gated.rules[@today.rules.size + at], rule, @today.size + at)
    }
}

spec fn is_gate_of(gated: Rule, rule: Rule, approval: Int) -> Bool {
  gated.conclusion == rule.conclusion
    and gated.premises.has(approval)
    and are_among(rule.premises, gated.premises)
    and every premise in gated.premises { premise == approval or rule.premises.has(premise) }
}

// The lemmas are exactly the indexes, each plus `first`.
spec fn are_shifted(lemmas: [Size], listed: [Size], first: Int) -> Bool {
  (every lemma in lemmas { listed.has(lemma - first) })
    and every index in listed { lemmas.has(first + index) }
}

// The lemmas are the approvals of exactly these waiting rules.
spec fn Aim.stands_for(self, approvals: [Size], accepted: [Size]) -> Bool {
  are_below(accepted, @waiting.size) and are_shifted(approvals, accepted, @today.size)
}

// The lemmas are the granted ones, and the approvals of the accepted rules.
spec fn Aim.encodes(self, lemmas: [Size], granted: [Size], accepted: [Size]) -> Bool {
  are_below(granted, @today.size)
    and are_below(accepted, @waiting.size)
    and are_among(granted, lemmas)
    and (every at in accepted { lemmas.has(@today.size + at) })
    and every lemma in lemmas { granted.has(lemma) or accepted.has(lemma - @today.size) }
}

proof fn Aim.gates_are_faithful(
  self,
  gated: Theory,
  lemmas: [Size],
  granted: [Size],
  accepted: [Size],
) {
  require @is_valid(), @is_gated(gated), @encodes(lemmas, granted, accepted)
  claim needs.is_enough(lemmas, @targets, gated.rules) == @is_met(granted, accepted)
  claim needs.missed(lemmas, @targets, gated.rules) == @missed(granted, accepted)

  prove every set: List<Bool> {
    if logic.is_closed(set, gated.rules, lemmas) {
      logic.is_closed(set, @rules_with(accepted), granted)
    }
  } by {
    @closed_without_gates(gated, lemmas, granted, accepted, set)
  }

  prove every target in @targets {
    if logic.follows(target, gated.rules, lemmas) {
      every set: List<Bool> {
        if logic.is_closed(set, @rules_with(accepted), granted) { search.has(set, target) }
      }
    }
  } by {
    prove every set: List<Bool> {
      if logic.is_closed(set, @rules_with(accepted), granted) { search.has(set, target) }
    } by {
      @closed_with_gates(gated, lemmas, granted, accepted, set, target)
    }
  }

  prove every target in @targets {
    logic.follows(target, gated.rules, lemmas)
      == logic.follows(target, @rules_with(accepted), granted)
  }
}

proof fn Aim.closed_without_gates(
  self,
  gated: Theory,
  lemmas: [Size],
  granted: [Size],
  accepted: [Size],
  set: [Bool],
) {
  require @is_gated(gated),
    @encodes(lemmas, granted, accepted),
    logic.is_closed(set, gated.rules, lemmas)
  claim logic.is_closed(set, @rules_with(accepted), granted)

  prove every at, rule in @waiting {
    if accepted.has(at) and every premise in rule.premises { search.has(set, premise) } {
      search.has(set, rule.conclusion)
    }
  }
}

proof fn Aim.closed_with_gates(
  self,
  gated: Theory,
  lemmas: [Size],
  granted: [Size],
  accepted: [Size],
  set: [Bool],
  target: Size,
) {
  require @is_valid(), @is_gated(gated), @encodes(lemmas, granted, accepted)
  require logic.is_closed(set, @rules_with(accepted), granted)
  require target < @today.size, logic.follows(target, gated.rules, lemmas)
  claim search.has(set, target)

  // Adding just the given approvals to the set closes it under the gated rules.
  padded = range_list(0, gated.size).map(lemma => {
    if lemma < @today.size { search.has(set, lemma) } else { accepted.has(lemma - @today.size) }
  })

  prove every at, rule in @waiting {
    if accepted.has(at) { @rules_with(accepted).has(rule) }
  }

  prove logic.is_closed(padded, @today.rules, lemmas)
  prove every at, rule in @waiting {
    if every premise in gated.rules[@today.rules.size + at].premises {
      search.has(padded, premise)
    } {
      search.has(padded, rule.conclusion)
    }
  }
}

spec fn Aim.is_written_as(
  self,
  proved: [Size],
  approved: [Size],
  assumed: [Size],
  plan: Plan,
) -> Bool {
  are_below(proved, @today.size)
    and are_below(assumed, @today.size)
    and proved.size == plan.prove.size
    and are_shifted(proved, indexes(plan.prove), 0)
    and @stands_for(approved, indexes(plan.review))
    and are_shifted(assumed, indexes(plan.assumes), 0)
}

proof fn Aim.tasks_carry_over(
  self,
  gated: Theory,
  approvals: [Size],
  proved: [Size],
  approved: [Size],
  assumed: [Size],
  plan: Plan,
) {
  require @is_valid(), @is_gated(gated), @is_written_as(proved, approved, assumed, plan)
  require @stands_for(approvals, @all_waiting()), are_among(approved, approvals)
  require needs.are_just_enough(proved, approvals + @today.assumptions, @targets, gated.rules)
  require needs.are_just_enough(approved, proved + @today.assumptions, @targets, gated.rules)
  require every gap in @gaps {
    if needs.is_enough(approvals + @today.assumptions + [gap], @targets, gated.rules) {
      proved.size <= 1
    }
  }

  claim @proves_as_last_resort(plan) and @needs_every_task(plan)

  (given, gaps, reviewed) =
    (approvals + @today.assumptions, indexes(plan.prove), indexes(plan.review))
  prove every gap in gaps {
    not @is_met(but(gaps, gap) + @today.assumptions, @all_waiting())
  } by {
    @gates_are_faithful(
      gated,
      given + but(proved, gap),
      but(gaps, gap) + @today.assumptions,
      @all_waiting(),
    )
  }

  prove every gap in @gaps {
    if @is_met([gap] + @today.assumptions, @all_waiting()) { proved.size <= 1 }
  } by {
    @gates_are_faithful(gated, given + [gap], [gap] + @today.assumptions, @all_waiting())
  }

  prove every gap in gaps { not @is_met(but(gaps, gap) + @today.assumptions, reviewed) } by {
    fewer = approved + @today.assumptions + but(proved, gap)
    needs.more_is_enough(fewer, given + but(proved, gap), @targets, gated.rules)
    @gates_are_faithful(gated, fewer, but(gaps, gap) + @today.assumptions, reviewed)
  }

  prove every at in reviewed { not @is_met(gaps + @today.assumptions, but(reviewed, at)) } by {
    prove @stands_for(but(approved, @today.size + at), but(reviewed, at))
    @gates_are_faithful(
      gated,
      proved + @today.assumptions + but(approved, @today.size + at),
      gaps + @today.assumptions,
      but(reviewed, at),
    )
  }
}

proof fn Aim.assumptions_carry_over(
  self,
  gated: Theory,
  proved: [Size],
  approved: [Size],
  assumed: [Size],
  plan: Plan,
) {
  require @is_valid(), @is_gated(gated), @is_written_as(proved, approved, assumed, plan)
  require needs.are_just_enough(assumed, proved + approved, @targets, gated.rules)
  claim @is_met_by(plan) and @needs_every_assumption(plan)

  (gaps, reviewed, listed) = (indexes(plan.prove), indexes(plan.review), indexes(plan.assumes))
  @gates_are_faithful(gated, proved + approved + assumed, gaps + listed, reviewed)
  prove every lemma in listed { not @is_met(gaps + but(listed, lemma), reviewed) } by {
    @gates_are_faithful(
      gated,
      proved + approved + but(assumed, lemma),
      gaps + but(listed, lemma),
      reviewed,
    )
  }
}

proof fn Aim.blocks_carry_over(self, gated: Theory, approvals: [Size], plan: Plan) {
  require @is_valid(), @is_gated(gated), @stands_for(approvals, @all_waiting())
  require every entry in plan.prove + plan.assumes {
    entry.index < @today.size
      and entry.blocks == needs.missed(
        but(@gaps + approvals + @today.assumptions, entry.index),
        @targets,
        gated.rules,
      )
  }

  require every entry in plan.review {
    entry.blocks == needs.missed(
      but(@gaps + approvals + @today.assumptions, @today.size + entry.index),
      @targets,
      gated.rules,
    )
  }

  claim @counts_blocks(plan)

  (all, granted) = (@gaps + approvals + @today.assumptions, @gaps + @today.assumptions)
  prove every entry in plan.prove + plan.assumes {
    entry.blocks == @missed(but(granted, entry.index), @all_waiting())
  } by {
    @gates_are_faithful(gated, but(all, entry.index), but(granted, entry.index), @all_waiting())
  }

  prove every entry in plan.review {
    entry.blocks == @missed(granted, but(@all_waiting(), entry.index))
  } by {
    @gates_are_faithful(
      gated,
      but(all, @today.size + entry.index),
      granted,
      but(@all_waiting(), entry.index),
    )
  }
}
