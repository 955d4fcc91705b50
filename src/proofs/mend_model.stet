// The inductions behind the claims about mends.
part of mend_model

proof fn kept_before_is_kept(model: Mending, at: Int) {
  decreases max(at, 0)
  claim if model.past_before(at) is :kept(from, age) {
    age >= 1 and model.kept_spot(at - age) == from and model.is_one_stroke(at - age, at - 1)
  }

  if at > 0 { kept_before_is_kept(model, at - 1) }
}

proof fn kept_after_is_kept(model: Mending, at: Int, first: Int) {
  require at < first, first == model.end_of_doubt(at)
  decreases first - at
  claim if first <= at + 8 and model.glimpse(first) is not none {
    model.kept_after(at, first) is :kept(from, age)
      and 1 <= age <= first - at
      and model.kept_spot(at + age) == from
  }

  if at + 1 < first { kept_after_is_kept(model, at + 1, first) }
}

proof fn steady_pen_is_in_reach(model: Mending, path: [Spot], from: Int, to: Int) {
  require from <= to, model.is_steady(path, from, to)
  decreases to - from
  claim model.paper.torus.steps_between(path[from], path[to]) <= (to - from) * model.motion.max_step

  if from < to {
    steady_pen_is_in_reach(model, path, from, to - 1)

    // One more step takes the pen at most `max_step` further.
    no_detour_is_shorter(model.paper.torus, path[from], path[to - 1], path[to])
  }
}

proof fn clean_glimpses_are_kept(model: Mending, at: Int) {
  require model.case().keeps_to_speed()
  decreases max(at, 0)
  claim if model.glimpse(at) is not none {
    model.case().spot(at) is some(spot)
      and model.first_answer(at) == Sighting { spot, verdict: :plausible }
  }

  if at > 0 { clean_glimpses_are_kept(model, at - 1) }
}

proof fn forward_step_is_short(model: Mending, at: Int, from: Spot, to: Spot) {
  require model.motion.torus == model.paper.torus, not model.is_doubted(at - 1)
  require model.kept_spot(at - 1) == from, model.kept_spot(at) == to
  claim model.answer(at)?.verdict == :jump or model.case().can_reach(from, to, 1)

  prove not model.is_doubted(at)
  prove model.answer(at) == model.sighting(:kept(from, 1), at)
}

proof fn backward_step_is_short(model: Mending, at: Int, from: Spot, to: Spot) {
  require model.is_doubted(at - 1), model.kept_spot(at - 1) == from, model.kept_spot(at) == to
  claim model.paper.torus.steps_between(from, to) <= model.motion.max_step

  first = model.end_of_doubt(at - 1)
  prove model.end_of_doubt(at) == first
  prove model.mend(model.kept_after(at - 1, first), at - 1) == from
  prove model.kept_after(at - 1, first) == :kept(to, 1)
  prove model.paper.torus.steps_between(to, from) <= model.motion.max_step
}
