// An established claim's supporting tree.
part of analysis

// `proof` is null for an assumption.
pub data TreeStep { id: Int, title: Text, revision: Int, proof: Int?, uses: List<Int> }
pub TreeStep is Json { writes_null = true }

// Each step comes after those that it uses.
pub data Tree is Json { assumes: List<Int>, steps: List<TreeStep> }

// The step is a claim whose present wording is assumed, or a proof that counts, with all it uses.
spec fn Analysis.backs(self, step: TreeStep) -> Bool {
  number = step.proof
    else return 1 <= step.id <= @claims.size
      and @claims[step.id - 1].assumed_revision == @claims[step.id - 1].revision

  any source in @proofs {
    source.id == number
      and source.proves.id == step.id
      and step.uses == source.uses.map(used => used.id)
  }
}

// Returns none if the claim is open.
pub fn Analysis.tree(self, id: Int) -> Tree? {
  require 1 <= id <= @claims.size
  claim (result is none) == not @closure.is_established[id - 1]
  claim if result is some(tree) {
    any step in tree.steps { step.id == id }
  }

  claim if result is some(tree) {
    every at, step in tree.steps {
      @backs(step) and every used in step.uses {
        any earlier in 0..at { tree.steps[earlier].id == used }
      }
    }
  }

  // It has no step to spare, and `assumes` has just the steps that have no proof.
  claim if result is some(tree) {
    every at, step in tree.steps {
      @closure.is_beneath(@theory, id - 1, step.id - 1)
        and every earlier in 0..at { tree.steps[earlier].id != step.id }
    }
  }

  claim if result is some(tree) {
    every step in tree.steps {
      step.id == id or any user in tree.steps { user.uses.has(step.id) }
    }
  }

  claim if result is some(tree) {
    every each: Int {
      tree.assumes.has(each) == any step in tree.steps { step.id == each and step.proof is none }
    }
  }

  claim if result is some(tree) { @lists_assumed(id, tree.assumes) }

  steps = try @closure.tree(@theory, lemma_of(id))
  shown = steps.map(step => @tree_step(step))
  prove every at, step in steps {
    if step.rule is some(index) {
      every place, premise in @theory.rules[index].premises { shown[at].uses[place] == premise + 1 }
    }
  }

  Tree {
    assumes: steps.filter(step => step.rule is none).map(step => id_of(step.lemma)).sorted(),
    steps: shown,
  }
}

fn Analysis.tree_step(self, step: Step) -> TreeStep {
  shown = @claims[step.lemma]
  assumed = TreeStep {
    id: id_of(step.lemma),
    title: shown.title,
    revision: shown.revision,
    proof: none,
    uses: [],
  }

  source = @proofs[step.rule else return assumed]
  TreeStep { ..assumed, proof: source.id, uses: source.uses.map(used => used.id) }
}
