// Sends and receives many points at once, which is the fast way.

part of lattice

// A batch of fewer points than this is quicker one at a time, since a block has 32 lanes.
const few_points = 5

// `:e8_shortcut` decodes one point so quickly that only E8's batch shortcut clearly beats it. That
// takes whole blocks, so it has nothing to offer a batch of fewer points than this.
const few_e8_points = lanes

pub data PartialPoint { samples: Size, dimension: Dimension }

PartialPoint is Shown {
  fn text(self) -> Text {
    "{@samples} samples aren't a whole number of points of {@dimension}"
  }
}

// Returns the points that carry these messages, one after another.
pub fn Codec.encode_all(self, messages: [Message]) -> List<Sample> fails MessageTooLarge {
  claim never panics
  claim terminates
  claim succeeds == messages.all(message => @is_message(message))
  claim if succeeds { @are_points_of(result, messages) }
  claim if fails problem { @names_the_first_bad(messages, problem) }

  if messages.size < few_points {
    var samples = List.filled(messages.size * @dimension(), u16(0))
    for at, message in messages { @write_point(message, edit samples.chunk(at, @dimension())) }

    return samples
  }

  (samples, seen) = @encode_unchecked(messages)
  if seen > @max_message() { @check_messages(messages) }
  proof the_encoder_gives_the_points(self, messages, samples)
  samples
}

// Decodes points that were received one after another. It gives the answers of `decode`, and is
// several times faster. A large batch is shared between cores.
pub fn Codec.decode_all(self, samples: [Sample]) -> List<Decoded> fails PartialPoint {
  claim never panics
  claim terminates
  claim succeeds == (samples.size % @dimension() == 0)
  claim if succeeds {
    has_answers(@code, @grid, samples, samples.size / @dimension(), [], result)
  }

  points = @point_count(samples)
  if points < (if @method == :e8_shortcut { few_e8_points } else { few_points }) {
    var found = List<Decoded>()
    found.reserve_exact(points)
    for n in 0..points {
      proof points_are_chunks(@code, @grid, samples, n)
      found.push(@decode(samples.chunk(n, @dimension())) catch _ {
        panic("each chunk is a whole point")
      })
    }

    return found
  }

  work = Work { points, ns_for_each_block: @decoder.ns_for_each_block(@code) }
  blank = Decoded { message: 0, squared_error: 0, margin: 0 }
  work.list(points, lanes, blank, (first, end, edit out) => {
    proof slices_keep_their_points(@code, @grid, samples, first, end)
    @decoder.decode_batch(@code, @grid, samples[first * @dimension()..end * @dimension()], edit out)
  })
}

// Also returns a number that no message is above, and that's too large only if one of them is.
fn Codec.encode_unchecked(self, messages: [Message]) -> (List<Sample>, u64) {
  spec size = messages.size * @dimension()
  claim never panics
  claim encoder.has_samples(@code, @grid, messages, size, [], result.0)
  claim every message in messages { message <= result.1 }

  work = Work { points: messages.size, ns_for_each_block: encoder.ns_for_each_block(@code) }
  (samples, seen) = work.list_and_max(
    messages.size * @dimension(),
    lanes * @dimension(),
    u16(0),
    (first, end, edit out) => {
      proof encoder.slices_keep_their_samples(@code, @grid, messages, first, end)
      encoder.encode(@code, @grid, messages[first..end], edit out)
    },
  )

  spec points = work.job_points()
  prove every job in 0..seen.by_job.size {
    are_at_most(messages, job * points, (job + 1) * points, seen.by_job[job] else 0)
  }

  prove every at in 0..messages.size {
    if work.is_worth_sharing() {
      at / points < seen.by_job.size and messages[at] <= (seen.by_job[at / points] else 0)
    }
  }

  (samples, seen.most else 0)
}

fn Codec.check_messages(self, messages: [Message]) fails MessageTooLarge {
  claim never panics
  claim succeeds == every message in messages { @is_message(message) }
  claim if fails problem { @names_the_first_bad(messages, problem) }

  for message in messages { @check_message(message) }
}

// Decodes one job's points, on the core that's running it.
fn Codec.decode_job(self, samples: [Sample]) -> List<Decoded> {
  proved require samples.size % @dimension() == 0
  claim never panics
  claim has_answers(@code, @grid, samples, samples.size / @dimension(), [], result)

  var found = List<Decoded>()
  found.reserve_exact(samples.size / @dimension())
  @decoder.decode_batch(@code, @grid, samples, edit found)
  found
}

fn Codec.point_count(self, samples: [Sample]) -> Size fails PartialPoint {
  if samples.size % @dimension() != 0 {
    fail PartialPoint { samples: samples.size, dimension: @dimension() }
  }

  samples.size / @dimension()
}
