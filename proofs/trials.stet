// Shows that a trial's jobs count the points that a replay returns, and that their counts add up.

part of lattice

proof fn an_answer_gives_the_outcome(code: Code, sent: Message, received: Point, found: Decoded) {
  require received.has_answer(code, found), received.samples.size == code.dimension
  claim outcome_at(code, sent, received) == outcome_of(sent, found.message, found.margin == 0)

  an_answer_has_the_message(received, code, found)
  prove every other: Decoded {
    if received.has_answer(code, other) { other == found }
  } by {
    there_is_one_answer(received, code, found, other)
  }
}

proof fn answers_give_the_outcomes(
  code: Code,
  grid: Grid,
  sent: [Message],
  received: [Sample],
  found: [Decoded],
) {
  require has_answers(code, grid, received, sent.size, [], found)
  claim outcomes_of(sent, found) == outcomes_in(code, grid, sent, received)

  prove every n in 0..sent.size {
    outcomes_of(sent, found)[n] == outcomes_in(code, grid, sent, received)[n]
  } by {
    an_answer_gives_the_outcome(code, sent[n], point_of(code, grid, received, n), found[n])
  }
}

proof fn noisy_points_are_received(trial: Trial, start: Int, messages: [Message]) {
  spec size = trial.code.dimension

  require start >= 0, every n in 0..messages.size { messages[n] == trial.message(start + n) }

  claim every at in 0..messages.size * size {
    trial.sample(start * size + at)
      == u16.wrap(encoder.sample_at(trial.code, trial.grid, messages, at))
        +% trial.draws.noise_at(start * size + at)
  }
}

proof fn a_replay_has_the_outcomes(trial: Trial, start: Int, points: Int, replay: Replay) {
  spec found = outcomes_in(trial.code, trial.grid, replay.messages, replay.samples)

  require trial.has_replay(start, points, replay)

  claim found == trial.outcomes(start, points)

  prove every n in 0..points { found[n] == trial.outcome(start + n) } by {
    prove point_of(trial.code, trial.grid, replay.samples, n) == trial.point(start + n)
  }
}

proof fn the_job_reaches_the_limit(
  trial: Trial,
  start: Int,
  job: Counts,
  limit: Int,
  last: Counts,
) {
  require are_counts_of(job, trial.outcomes(start, job.points), start), job.wrong_points >= limit
  require trial.has_counts(start, job.points, limit, last)
  claim last.wrong_points == limit
}

proof fn parts_are_joined(
  trial: Trial,
  start: Int,
  earlier: Counts,
  wanted: Int,
  limit: Int,
  later: Counts,
) {
  spec next = start + earlier.points

  require are_counts_of(earlier, trial.outcomes(start, earlier.points), start)
  require trial.has_counts(next, wanted, limit - earlier.wrong_points, later),
    earlier.points + wanted <= 1 << 48

  claim trial.has_counts(start, earlier.points + wanted, limit, counts.joined(earlier, later))

  spec (xs, ys) = (trial.outcomes(start, earlier.points), trial.outcomes(next, later.points))
  prove xs + ys == trial.outcomes(start, earlier.points + later.points)
}

proof fn a_trial_has_one_result(
  trial: Trial,
  start: Int,
  wanted: Int,
  limit: Int,
  a: Counts,
  b: Counts,
) {
  require trial.has_counts(start, wanted, limit, a), trial.has_counts(start, wanted, limit, b)
  claim a == b

  // Neither can be shorter than the other, so they count the same points.
  no_result_is_shorter(trial, start, wanted, limit, a, b)
}

// A shorter one would have reached the limit, and the longer one's last point would pass it.
proof fn no_result_is_shorter(
  trial: Trial,
  start: Int,
  wanted: Int,
  limit: Int,
  a: Counts,
  b: Counts,
) {
  require trial.has_counts(start, wanted, limit, a), trial.has_counts(start, wanted, limit, b)
  claim a.points >= b.points

  if a.points < b.points {
    spec rest = trial.outcomes(start + a.points, b.points - a.points)
    prove trial.outcomes(start, a.points) + rest == trial.outcomes(start, b.points)
  }
}

proof fn the_whole_is_its_parts(trial: Trial, start: Int, a: Counts, b: Counts, whole: Counts) {
  spec next = start + a.points

  require are_counts_of(a, trial.outcomes(start, a.points), start)
  require are_counts_of(b, trial.outcomes(next, b.points), next)
  require are_counts_of(whole, trial.outcomes(start, whole.points), start)
  require whole.points == a.points + b.points, whole.points <= 1 << 48

  claim whole == counts.joined(a, b)

  parts_are_joined(trial, start, a, b.points, no_limit, b)
}
