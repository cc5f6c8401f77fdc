// The lemmas by which a migration's refunds add up.
part of migration

// What a build spends on the skills that have these skills' ids, up to their original ranks.
spec fn points_kept(original: Build, build: Build, skills: [Skill]) -> Int {
  range_list(0, build.ranks.size).sum(at => {
    skill = build.tree.skills[at]
    kept = min(build.ranks[at], original.rank_of(skill.id))
    if skills.any(other => other.id == skill.id) { kept * skill.cost } else { 0 }
  })
}

proof fn one_more_skill(original: Build, build: Build, skills: [Skill], next: Skill) {
  require every skill in skills { skill.id != next.id }
  claim points_kept(original, build, skills + [next])
    == points_kept(original, build, skills) + points_in(build, next.id, original.rank_of(next.id))
}

proof fn every_rank_is_kept_or_bought(original: Build, build: Build) {
  claim build.spending()
    == points_kept(original, build, original.tree.skills) + points_bought(original, build)
}
