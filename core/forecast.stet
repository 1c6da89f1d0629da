// Estimates how much of a type's memory is live. With no barrier, all there is to go on is how much
// has been allocated, and what earlier traces found. A wrong estimate only costs time or memory.

// Old objects can die unnoticed, so what a trace found is trusted less and less. It counts for
// nothing once the program has allocated this many times the heap's live size.
pub const trust_span = 32

// Sizes are in words, and time is the number of words that the whole heap has allocated.
pub type Forecast {
  // What the last trace found alive, and when.
  pub readonly survivors: Size = 0,
  traced_at: Size = 0,
  // When the type last had new objects to trace, this is their size, and how much its survivors
  // grew.
  sample_size: Size = 1,
  sample_growth: Size = 0,
} where sample_size > 0, sample_growth <= sample_size

pub fn Forecast.new() -> Forecast { Forecast {} }

// Learns from a trace that found `survivors` among `words`.
pub fn Forecast.record(edit self, words: Size, survivors: Size, now: Size) {
  require survivors <= words

  if words > @survivors {
    (@sample_size, @sample_growth) = (words - @survivors, max(survivors - @survivors, 0))
  }

  (@survivors, @traced_at) = (survivors, now)
}

// How many of the type's `words` are thought to be live. `live_size` is for the whole heap.
pub fn Forecast.expected_survivors(self, words: Size, now: Size, live_size: Size) -> Size {
  require @survivors <= words, @traced_at <= now
  claim result <= words
  claim result <= 2 * @survivors

  // Growth is expected to go on as before, but only until it doubles what was seen. Otherwise a
  // type whose objects once all survived would never look worth collecting again.
  growth = min(share(words - @survivors, @sample_growth, @sample_size), @survivors)

  lifetime = trust_span * live_size
  age = now - @traced_at
  if age >= lifetime { 0 } else { share(@survivors + growth, lifetime - age, lifetime) }
}

fn share(amount: Int, part: Int, whole: Int) -> Int {
  require amount >= 0, 0 <= part <= whole, whole > 0
  claim 0 <= result <= amount

  amount.mul_div(part, whole, :floor) else never
}
