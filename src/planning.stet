// Chooses what to prove, review and assume so that some targets follow. Like logic.stet, it only
// knows of lemmas and rules. A waiting rule is a proof that only awaits a review.

import ./logic { Closure, Rule, Theory }
import ./needs { are_among, are_below, are_distinct, but }
import ./search

part proofs/planning

// What a plan is for, and what it may draw on beside today's rules and assumptions.
pub data Aim { today: read Theory, waiting: [Rule], gaps: [Size], targets: [Size] }

// `index` is a lemma, or in `review` the index of a waiting rule.
pub data Entry { index: Size, blocks: Size }
pub data Plan { prove: List<Entry>, review: List<Entry>, assumes: List<Entry> }

// ## What a plan has to be

pub spec fn Aim.is_valid(self) -> Bool {
  are_below(@targets, @today.size)
    and are_below(@gaps, @today.size)
    and are_distinct(@gaps)
    and (every gap in @gaps { not @today.assumptions.has(gap) })
    and every rule in @waiting {
      rule.conclusion < @today.size and are_below(rule.premises, @today.size)
    }
}

pub spec fn indexes(entries: [Entry]) -> [Size] { entries.map(entry => entry.index) }

pub spec fn Aim.all_waiting(self) -> [Size] { range_list(0, @waiting.size) }

// The rules that would count, if the waiting ones at these indexes were accepted.
pub spec fn Aim.rules_with(self, accepted: [Size]) -> [Rule] {
  @today.rules + range_list(0, @waiting.size).filter(at => accepted.has(at)).map(at => @waiting[at])
}

// Every target would follow from just these lemmas.
pub spec fn Aim.is_met(self, granted: [Size], accepted: [Size]) -> Bool {
  needs.is_enough(granted, @targets, @rules_with(accepted))
}

pub spec fn Aim.missed(self, granted: [Size], accepted: [Size]) -> Int {
  needs.missed(granted, @targets, @rules_with(accepted))
}

// Each entry is one of these, and is there once. The highest `blocks` is first, then the lowest
// index.
pub spec fn is_listing(entries: [Entry], allowed: [Size]) -> Bool {
  are_among(indexes(entries), allowed)
    and are_distinct(indexes(entries))
    and every at in 1..entries.size {
      entries[at - 1].blocks > entries[at].blocks
        or (entries[at - 1].blocks == entries[at].blocks
          and entries[at - 1].index < entries[at].index)
    }
}

pub spec fn Aim.lists_options(self, plan: Plan) -> Bool {
  is_listing(plan.prove, @gaps)
    and is_listing(plan.review, @all_waiting())
    and is_listing(plan.assumes, @today.assumptions)
}

// With its tasks done, every target follows from its assumptions alone.
pub spec fn Aim.is_met_by(self, plan: Plan) -> Bool {
  @is_met(indexes(plan.prove) + indexes(plan.assumes), indexes(plan.review))
}

// No gap could be left out, even with every waiting rule and assumption. If one would then be
// enough, there's at most one.
pub spec fn Aim.proves_as_last_resort(self, plan: Plan) -> Bool {
  (every gap in indexes(plan.prove) {
    not @is_met(but(indexes(plan.prove), gap) + @today.assumptions, @all_waiting())
  })
    and every gap in @gaps {
      if @is_met([gap] + @today.assumptions, @all_waiting()) { plan.prove.size <= 1 }
    }
}

// Do all of the tasks but one, and some target stays open.
pub spec fn Aim.needs_every_task(self, plan: Plan) -> Bool {
  (every gap in indexes(plan.prove) {
    not @is_met(but(indexes(plan.prove), gap) + @today.assumptions, indexes(plan.review))
  })
    and every at in indexes(plan.review) {
      not @is_met(indexes(plan.prove) + @today.assumptions, but(indexes(plan.review), at))
    }
}

// With the tasks done, some target doesn't follow from the other listed assumptions.
pub spec fn Aim.needs_every_assumption(self, plan: Plan) -> Bool {
  every lemma in indexes(plan.assumes) {
    not @is_met(indexes(plan.prove) + but(indexes(plan.assumes), lemma), indexes(plan.review))
  }
}

pub spec fn Aim.spares_discharged(self, plan: Plan) -> Bool {
  every lemma in indexes(plan.assumes) { not logic.is_discharged(lemma, @today) }
}

// `blocks` counts the targets that wouldn't follow without the entry, even given all of the others.
pub spec fn Aim.counts_blocks(self, plan: Plan) -> Bool {
  (every entry in plan.prove + plan.assumes {
    entry.blocks == @missed(but(@gaps + @today.assumptions, entry.index), @all_waiting())
  })
    and every entry in plan.review {
      entry.blocks == @missed(@gaps + @today.assumptions, but(@all_waiting(), entry.index))
    }
}

// ## Choosing one

// The lists are chosen in turn, each with all of the later ones allowed. Cutting those down can't
// make an entry in an earlier list spare.
pub fn Aim.plan(self, closure: Closure) -> Plan {
  proved require @is_valid()
  proved require closure.solves(@today, @today.assumptions) and closure.spares_discharged(@today)
  claim @lists_options(result) and @is_met_by(result) and @proves_as_last_resort(result)
  claim @needs_every_task(result) and @needs_every_assumption(result)
  claim @spares_discharged(result) and @counts_blocks(result)

  (theory, assumptions) = (@with_approvals(), @today.assumptions)
  approvals = List.filled_by(@waiting.size, at => Size(@today.size + at))
  all = @gaps + approvals + assumptions
  prove @stands_for(approvals, @all_waiting())

  proved = fewest_gaps(theory, @targets, approvals + assumptions, @gaps)
  approved = chosen(theory, @targets, proved + assumptions, approvals)
  assumed = chosen(theory, @targets, proved + approved, relied_on(closure, @today))

  plan = Plan {
    prove: entries(theory, @targets, all, proved, first_lemma: 0),
    review: entries(theory, @targets, all, approved, first_lemma: @today.size),
    assumes: entries(theory, @targets, all, assumed, first_lemma: 0),
  }

  prove @lists_options(plan)
  proof @tasks_carry_over(theory, approvals, proved, approved, assumed, plan)
  proof @assumptions_carry_over(theory, proved, approved, assumed, plan)
  proof @blocks_carry_over(theory, approvals, plan)
  plan
}

// Each waiting rule gets one more premise, which is a new lemma that stands for its approval. So
// accepting it is granting a lemma, just as proving a gap or allowing an assumption is.
fn Aim.with_approvals(self) -> Theory {
  proved require @is_valid()
  claim @is_gated(result)

  gated = List.filled_by(@waiting.size, at => Rule {
    conclusion: @waiting[at].conclusion,
    premises: @waiting[at].premises + [@today.size + at],
  })

  Theory.new(@today.size + @waiting.size, @today.rules + gated, [])
}

fn chosen(theory: Theory, targets: [Size], given: [Size], offered: [Size]) -> List<Size> {
  proved require are_below(targets, theory.size) and are_below(given, theory.size)
  proved require are_below(offered, theory.size) and are_distinct(offered)
  claim are_among(result, offered) and are_distinct(result)
  claim needs.are_just_enough(result, given, targets, theory.rules)

  needs.none_spare(theory, targets, given, offered) else panic("every lemma follows from the gaps")
}

fn fewest_gaps(theory: Theory, targets: [Size], given: [Size], gaps: [Size]) -> List<Size> {
  proved require are_below(targets, theory.size) and are_below(given, theory.size)
  proved require are_below(gaps, theory.size) and are_distinct(gaps)
  claim are_among(result, gaps) and are_distinct(result)
  claim needs.are_just_enough(result, given, targets, theory.rules)
  claim every gap in gaps {
    if needs.is_enough(given + [gap], targets, theory.rules) { result.size <= 1 }
  }

  found = chosen(theory, targets, given, gaps)
  if found.size > 1 and needs.one_enough(theory, targets, given, gaps) is some(gap) { return [gap] }

  found
}

// The assumptions that today's trees have. The others have been proved from these.
fn relied_on(closure: Closure, today: Theory) -> List<Size> {
  proved require closure.solves(today, today.assumptions) and closure.spares_discharged(today)
  claim are_among(result, today.assumptions) and are_distinct(result)
  claim every lemma in result { not logic.is_discharged(lemma, today) }

  closure.steps.filter(step => step.rule is none).map(step => step.lemma)
}

// `first_lemma` is the one that has the index 0.
fn entries(
  theory: Theory,
  targets: [Size],
  all: [Size],
  lemmas: [Size],
  first_lemma: Size,
) -> List<Entry> {
  proved require are_below(targets, theory.size) and are_below(all, theory.size)
  proved require are_among(lemmas, all) and are_distinct(lemmas)
  claim result.size == lemmas.size and is_listing(result, indexes(result))
  claim are_shifted(lemmas, indexes(result), first_lemma)
  claim every entry in result {
    entry.blocks == needs.missed(but(all, first_lemma + entry.index), targets, theory.rules)
  }

  needs.weighed(theory, targets, all, lemmas)
    .map(need => Entry { index: need.lemma - first_lemma, blocks: need.blocks })
    .sorted_by(entry => (-entry.blocks, entry.index))
}
