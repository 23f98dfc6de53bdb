// Which goals each open claim would finish, and the ranking of claims by that.
part of analysis

pub data Ranked is Json { id: Int, title: Text, unlocks: Int }

// Every open claim, with how many goals it would finish. Ties are in the order of their ids.
pub fn Analysis.ranking(self) -> List<Ranked> {
  claim every ranked in result {
    1 <= ranked.id <= @claims.size
      and ranked.unlocks == range_list(0, @claims.size)
        .count(goal => @claims[goal].is_goal and logic.finishes(ranked.id - 1, goal, @theory))
  }

  claim every lemma in 0..@claims.size {
    result.count(ranked => ranked.id == lemma + 1)
      == if @closure.is_established[lemma] { 0 } else { 1 }
  }

  claim every at in 1..result.size { result[at - 1].unlocks >= result[at].unlocks }
  claim every at in 1..result.size {
    if result[at - 1].unlocks == result[at].unlocks { result[at - 1].id < result[at].id }
  }

  @closure.ranking(@theory, @goals()).map(unlock => {
    Ranked { id: id_of(unlock.lemma), title: @claims[unlock.lemma].title, unlocks: unlock.count }
  })
}

// The ids of the goals that proving this claim would finish.
pub fn Analysis.unlocked_by(self, id: Int) -> List<Int> {
  require 1 <= id <= @claims.size
  claim is_rising(result) and every goal in result { 1 <= goal <= @claims.size }
  claim every goal, each in @claims {
    result.has(goal + 1) == (each.is_goal and logic.finishes(id - 1, goal, @theory))
  }

  // There are as many as the ranking says.
  claim result.size == range_list(0, @claims.size)
    .count(goal => @claims[goal].is_goal and logic.finishes(id - 1, goal, @theory))

  @closure.unlocked_by(@theory, @goals(), lemma_of(id)).map(id_of)
}
