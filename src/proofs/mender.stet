// Why holding just a few glimpses changes no answer.
part of mender

// The flags ask about no more of a recording than is held.
proof fn same_flag(mender: Mender, run: Run) {
  require mender.is_at(run), mender.can_judge(run)

  spec next = run.start + mender.doubted
  spec past = past_of(mender.anchor, mender.doubted)
  spec held = mender.motion.case_of(mender.held)
  claim if mender.held[mender.doubted] is :whole(spot) {
    run.model.case().spot(next) == spot
      and held.ruling(past, spot, mender.doubted) == run.model.case().ruling(past, spot, next)
  }

  if mender.held[mender.doubted] is :whole(spot) {
    outlook = min(mender.held.size - mender.doubted, lookahead)
    rulings.same_outlook_same_ruling(
      held,
      mender.doubted,
      run.model.case(),
      next,
      past,
      spot,
      outlook,
    )
  }
}

// Until a stroke has a kept glimpse, its lines on both sides of the one that's judged are held.
proof fn neighbor_is_held(mender: Mender, run: Run, offset: Int) {
  require mender.is_at(run), mender.can_judge(run), mender.anchor is none
  require offset.abs() <= confirm_range

  spec at = run.start + mender.doubted
  claim run.model.is_one_stroke(at, at + offset)
    == (0 <= mender.doubted + offset < mender.held.size)
  claim if mender.held.get(mender.doubted + offset) is some(other) {
    run.model.glimpse(at + offset) == other
  }
}

// A doubted line is left out unless it's mended.
proof fn doubted_is_left_out(model: Mending, at: Int, glimpse: Glimpse) {
  require model.is_doubted(at), model.glimpse(at) == glimpse
  claim model.first_answer(at) == left_out(glimpse)
}

spec fn is_first_kept(model: Mending, at: Int, spot: Spot) -> Bool {
  model.glimpse(at) is not none and not model.is_doubted(at) and model.first_answer(at).spot == spot
}
