// Where the true sweep takes over one lane's results from a scout.
import ./model { Track }

// All in the true sweep's frames.
pub data Seam {
  skipped: Size,  // Where the scout began.
  now: Int,
  since: Size,  // If the lane is above its threshold, where it rose.
}

// Takes the scout's start for a stretch that reaches the seam or comes after it, and returns the
// true one. The scout may have been wrong before the seam.
pub inline fn Seam.true_start(self, start: Size) -> Size {
  claim result == @start_of(start)

  if @skipped + start < @now { @since } else { @skipped + start }
}

pub spec fn Seam.start_of(self, start: Int) -> Int {
  if @skipped + start < @now { @since } else { @skipped + start }
}

// Whether it's right about the track, and the scout is too, from a minimum duration ago to `end`.
pub spec fn Seam.fits(self, track: Track, end: Int) -> Bool {
  track.is_matched(@skipped, @now, end)
    and (not track.is_above(@now - 1) or @since < @now and track.rises_and_holds(@since, @now))
}

// A scout's stretch is a true one, and is long enough just if the true one is.
pub proof fn stretch_crosses(seam: Seam, track: Track, last: Int, start: Int, end: Int) {
  spec (true_start, true_end) = (seam.start_of(start), seam.skipped + end)
  spec least = track.plan.min_frames

  require seam.fits(track, last), seam.now <= true_end <= last
  require start < end, track.skipping(seam.skipped).rises_and_holds(start, end)

  claim true_start < true_end and track.rises_and_holds(true_start, true_end)
  claim if end - start < least {
    true_start == seam.skipped + start
  } else {
    true_end - true_start >= least
  }
}
