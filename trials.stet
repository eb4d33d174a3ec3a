// Measures how often a codec loses a point to noise.

part of lattice

pub type Counts = counts.Counts

// A trial's messages, and the samples that were received for them, one point after another.
pub data Replay { messages: List<Message>, samples: List<Sample> }

const max_deviation = 65_536.0
const max_decibels = 100.0
const max_trial_points = 1 << 48
const max_replay_points = 1_000_000

// No trial has enough points to reach this.
const no_limit = max_trial_points + 1

// A trial runs in rounds of up to this many jobs, so that its memory doesn't grow.
const max_round_jobs = 4096

// Each case has the value that was refused.
pub type TrialError =
  | bad_deviation(F64)
  | bad_ratio(F64)
  | bad_start(Int)
  | bad_points(Int)
  | past_the_end(Int, Int)
  | bad_limit(Int)
  | replay_too_long(Int)

TrialError is Shown {
  fn text(self) -> Text {
    match self {
      :bad_deviation(x) => "a deviation has to be from 0 to {max_deviation}, not {x}"
      :bad_ratio(x) => "a ratio has to be from -{max_decibels} to {max_decibels} decibels, not {x}"
      :bad_start(n) => "the start has to be 0 or more, not {n}"
      :bad_points(n) => "the number of points has to be 0 or more, not {n}"
      :past_the_end(start, points) => "a start of {start} and {points} points add up to over 2^48"
      :bad_limit(n) => "a limit on wrong points has to be 1 or more, not {n}"
      :replay_too_long(n) => "a replay can have up to {max_replay_points} points, not {n}"
    }
  }
}

// The noise's standard deviation, in sample units, at a volume-to-noise ratio. That allows for a
// codec's rate, so equal ratios are a fair way to compare lattices, as long as each has 4 levels or
// more and a deviation of at least 20.
pub fn Codec.deviation_at(self, decibels: F64) -> F64 fails TrialError {
  claim never panics
  claim succeeds == (-100.0 <= decibels <= 100.0)

  if not (-max_decibels <= decibels <= max_decibels) { fail :bad_ratio(decibels) }

  // Each point has as much room as a cube with this side.
  side = F64(sample_range) / (F64(@bits_per_point()) / F64(@dimension())).exp2()
  side / (tau * 1.0.exp() * 10.0.pow(decibels / 10.0)).sqrt()
}

// Sends random messages through Gaussian noise with this standard deviation, and counts the errors.
// A point's draws depend on its number and not on `start`, so a trial can be extended or split.
// With a limit, it stops just after that many wrong points.
pub fn Codec.trial(
  self,
  seed: u64,
  deviation: F64,
  points: Int,
  start: Int = 0,
  limit: Int? = none,
) -> Counts fails TrialError {
  spec trial = @trial_of(Draws { seed, deviation })
  claim never panics
  claim terminates
  claim succeeds == (is_request(deviation, points, start) and (limit else 1) >= 1)
  claim if succeeds {
    trial.has_counts(start, points, limit else points + 1, result)
  }

  check_request(deviation, points, start)
  most_wrong = limit else no_limit
  if most_wrong < 1 { fail :bad_limit(most_wrong) }

  draws = Draws { seed, deviation }
  var total = Counts {}
  while total.points < points {
    invariant 0 <= total.points <= points
      and trial.has_counts(start, total.points, most_wrong, total)
    invariant total.wrong_points < most_wrong
    decreases points - total.points

    round = @next_round(total.points, points - total.points)
    next = start + total.points
    jobs = round.map_jobs((first, end) => @count_points(draws, next + first, next + end, no_limit))
    prove every at, job in jobs {
      trial.has_counts(
        next + at * round.job_points(),
        min(round.job_points(), round.points - at * round.job_points()),
        no_limit,
        job,
      )
    }

    for at, job in jobs {
      invariant start + total.points == next + min(at * round.job_points(), round.points)
      invariant trial.has_counts(start, total.points, most_wrong, total)
      invariant total.wrong_points < most_wrong

      room = most_wrong - total.wrong_points
      if job.wrong_points >= room {
        // No job knew what the earlier ones would find, so this one is run again to see where.
        first = start + total.points
        last = @count_points(draws, first, first + job.points, room)
        proof the_job_reaches_the_limit(trial, first, job, room, last)
        proof parts_are_joined(trial, start, total, job.points, most_wrong, last)
        return counts.joined(total, last)
      }

      proof parts_are_joined(trial, start, total, job.points, most_wrong, job)
      total = counts.joined(total, job)
    }
  }

  total
}

// Returns what a trial with this seed and deviation sends and receives, for some of its points. It
// takes no longer for a late start.
pub fn Codec.replay(self, seed: u64, deviation: F64, points: Int, start: Int = 0) -> Replay
    fails TrialError {
  claim never panics
  claim terminates
  claim succeeds == (is_request(deviation, points, start) and points <= 1_000_000)
  claim if succeeds {
    @trial_of(Draws { seed, deviation }).has_replay(start, points, result)
  }

  check_request(deviation, points, start)
  if points > max_replay_points { fail :replay_too_long(points) }
  @send(Draws { seed, deviation }, start, start + points)
}

// Decodes what came through a channel of your own, and counts its errors. Points are numbered from
// 0, and there has to be just one for each message.
pub fn Codec.count_errors(self, sent: [Message], received: [Sample]) -> Counts
    fails WrongSize | MessageTooLarge {
  claim never panics
  claim terminates
  claim succeeds
    == (received.size == sent.size * @dimension() and sent.all(message => @is_message(message)))
  claim if succeeds {
    are_counts_of(result, outcomes_in(@code, @grid, sent, received), 0)
  }

  expected = sent.size * @dimension()
  if received.size != expected { fail WrongSize { samples: received.size, expected } }
  @check_messages(sent)
  found = @decode_all(received) catch _ { panic("there's a whole point for each message") }
  proof answers_give_the_outcomes(@code, @grid, sent, received, found)
  counts.count(sent, found, 0)
}

fn check_request(deviation: F64, points: Int, start: Int) fails TrialError {
  if not (0.0 <= deviation <= max_deviation) { fail :bad_deviation(deviation) }
  if start < 0 { fail :bad_start(start) }
  if points < 0 { fail :bad_points(points) }
  if points > max_trial_points - start { fail :past_the_end(start, points) }
}

// A round is no longer than all the earlier ones, so a trial does little work beyond its limit.
fn Codec.next_round(self, done: Size, left: Size) -> Work {
  claim never panics
  claim min(left, 1) <= result.points <= left

  ns_for_each_block = @decoder.ns_for_each_block(@code)
    + encoder.ns_for_each_block(@code)
    + lanes * (@dimension() + 1) * ns_for_each_draw
  job_points = Work { points: left, ns_for_each_block }.job_points()
  Work { points: min(left, done.clamp(job_points, max_round_jobs * job_points)), ns_for_each_block }
}

// Runs some of a trial's points on one core, as far as a limit on wrong points.
fn Codec.count_points(self, draws: Draws, first: Int, end: Int, limit: Int) -> Counts {
  require 0 <= first <= end <= max_trial_points, end - first <= max_replay_points, limit >= 1
  claim never panics
  claim @trial_of(draws).has_counts(first, end - first, limit, result)

  sent = @send(draws, first, end)
  found = @decode_job(sent.samples)
  proof answers_give_the_outcomes(@code, @grid, sent.messages, sent.samples, found)
  proof a_replay_has_the_outcomes(@trial_of(draws), first, end - first, sent)
  counted = counts.points_to_limit(sent.messages, found, limit)
  prove outcomes_of(sent.messages[..counted], found[..counted])
    == @trial_of(draws).outcomes(first, counted)
  prove outcomes_of(sent.messages, found)[..counted] == @trial_of(draws).outcomes(first, counted)
  counts.count(sent.messages[..counted], found[..counted], first)
}

// Draws the messages of some points, encodes them and adds noise, all on one core.
fn Codec.send(self, draws: Draws, first: Int, end: Int) -> Replay {
  require 0 <= first <= end <= max_trial_points, end - first <= max_replay_points
  claim never panics
  claim @trial_of(draws).has_replay(first, end - first, result)

  messages = draws.messages(@max_message(), first, end - first)
  var samples = List<Sample>()
  samples.reserve_exact(messages.size * @dimension())
  _ = encoder.encode(@code, @grid, messages, edit samples)
  draws.add_noise(first * @dimension(), edit samples)
  proof noisy_points_are_received(@trial_of(draws), first, messages)
  Replay { messages, samples }
}
