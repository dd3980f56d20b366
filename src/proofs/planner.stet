part of planner

proof fn leeway_keeps_a_plan_sound(term: Term, plan: Plan) {
  require rules.is_sound(Term { ..term, leeway: 0 }, plan)

  claim rules.is_sound(term, plan)

  prove every named in plan.left_out { is_true_reason(term, plan.lessons, named) } by {
    reason_ignores_leeway(term, plan.lessons, named)
  }
}

proof fn reason_ignores_leeway(term: Term, lessons: [Lesson], named: LeftOut) {
  require is_true_reason(Term { ..term, leeway: 0 }, lessons, named)

  claim is_true_reason(term, lessons, named)
}
