// What stays true as the search goes on.

part of search

// Its levels withhold few enough records, and lose just what it says.
pub spec fn Found.is_allowed(self, whole: Table, rules: Rules) -> Bool {
  whole.has_levels(@positions)
    and whole.withheld(@positions) <= rules.max_withheld
    and @loss == whole.loss(@positions)
    and @levels == whole.numbered(@positions)
}

spec fn is_allowed(score: Score, whole: Table, rules: Rules) -> Bool {
  whole.has_levels(score.levels)
    and score.loss == whole.loss(score.levels)
    and score.withheld == whole.withheld(score.levels)
    and score.withheld <= rules.max_withheld
}

spec fn Node.is_sound(self, whole: Table, rules: Rules) -> Bool {
  @candidate.is_true_of(whole)
    and @candidate.withheld <= rules.max_withheld
    and whole.has_groups(@candidate.levels, @groups)
    and every field in @open_fields {
      field < @candidate.levels.size and @candidate.levels[field] > 0
    }
}

spec fn Step.is_sound(self, from: [Size], whole: Table, rules: Rules) -> Bool {
  @candidate.is_true_of(whole)
    and @candidate.withheld <= rules.max_withheld
    and whole.is_step(from, @candidate.levels, @field)
}

spec fn Branch.is_sound(self, whole: Table, rules: Rules) -> Bool {
  whole.has_groups(@levels, @groups)
    and every step in @steps { step.is_sound(@levels, whole, rules) }
}
