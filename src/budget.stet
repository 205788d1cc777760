// Decides when a write stops, and leaves the rest of its work for the next.

pub type Step =
  | submission  // Taking an upload or a write-off.
  | work        // One step of a movement or a release.

pub type Budget {
  pub readonly steps_left: Size,
  pub readonly last_step: Step? = none,
  began: MonotonicTime,
  max_time: Duration,

  // A step adds one event at most, apart from gaps. Those take memory too, so a write also stops
  // once it has added as many events as it may take steps.
  max_feed_size: Int,
}

pub fn Budget.new(max_steps: Size, max_time: Duration, feed_size: Size) -> Budget {
  Budget {
    steps_left: max_steps,
    began: Clock.monotonic(),
    max_time,
    max_feed_size: Int(feed_size) + max_steps,
  }
}

pub fn Budget.allows(self, step: Step, feed_size: Size) -> Bool {
  if @steps_left == 0 { return false }
  last_step = @last_step else return true  // However short of time it is, a write makes progress.
  if Clock.monotonic() - @began >= @max_time { return false }

  // Recording a release takes memory, which the store may refuse unless the same write frees some.
  // The release's first step does. So a submission leaves a step for that, which is taken however
  // many events there have been.
  has_events_left = feed_size < @max_feed_size
  match step {
    :submission => has_events_left and @steps_left > 1
    :work => has_events_left or last_step is :submission
  }
}

pub fn Budget.spend(edit self, step: Step) {
  @steps_left -= 1
  @last_step = step
}
