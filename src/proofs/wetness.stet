// How one triangle's column grows as the water rises, for each unit of its shadow.
import ../grains { one, one_over }

// The heights of a triangle's corners.
pub spec data Heights { low: Int, middle: Int, high: Int }

pub spec fn Heights.are_sorted(self) -> Bool { 0 <= @low <= @middle <= @high < 1 << 31 }

pub spec fn Heights.low_scale(self) -> Int { one_over((@middle - @low) * (@high - @low)) }
pub spec fn Heights.high_scale(self) -> Int { one_over((@low - @high) * (@middle - @high)) }

// Six times the column below the waterline w, in grains.
pub spec fn Heights.volume(self, w: Int) -> Int {
  opaque

  if w <= @low {
    0
  } else if w >= @high {
    (3 * w - @low - @middle - @high) * one()
  } else {
    @cubic(w > @middle, w)
  }
}

pub spec fn Heights.cubic(self, is_past_middle: Bool, w: Int) -> Int {
  opaque

  if is_past_middle {
    (3 * w - @low - @middle - @high) * one()
      - (w - @high) * (w - @high) * (w - @high) * @high_scale()
  } else {
    (w - @low) * (w - @low) * (w - @low) * @low_scale()
  }
}

// The share of the triangle that's wet, in grains.
pub spec fn Heights.wet_share(self, w: Int) -> Int {
  opaque

  if w <= @low { 0 } else if w >= @high { one() } else { @quadratic(w > @middle, w, w) }
}

// One of the two quadratics that the wet share follows, with its two factors at their own heights.
pub spec fn Heights.quadratic(self, is_past_middle: Bool, u: Int, v: Int) -> Int {
  opaque

  if is_past_middle {
    one() - (u - @high) * (v - @high) * @high_scale()
  } else {
    (u - @low) * (v - @low) * @low_scale()
  }
}

// What the next micrometer adds to the volume.
pub spec fn Heights.gain(self, w: Int) -> Int { @volume(w + 1) - @volume(w) }

pub proof fn Heights.gain_when_cut(self, w: Int) {
  require @are_sorted(), @low <= w < @high

  spec past = w >= @middle
  claim @gain(w)
    == @quadratic(past, w, w) + @quadratic(past, w, w + 1) + @quadratic(past, w + 1, w + 1)

  @piece_reaches_its_ends(past, w)
  @piece_reaches_its_ends(past, w + 1)
}

// Neither the volume nor the wet share jumps at a corner.
proof fn Heights.piece_reaches_its_ends(self, past: Bool, w: Int) {
  require @are_sorted()
  require if past {
    @middle <= w <= @high and @middle < @high
  } else {
    @low <= w <= @middle and @low < @middle
  }

  claim @volume(w) == @cubic(past, w)
  claim @wet_share(w) == @quadratic(past, w, w)

  if w == @middle { @pieces_meet() }
}

proof fn Heights.pieces_meet(self) {
  require @are_sorted(), @low < @high
  claim @cubic(true, @middle) == @cubic(false, @middle)
  claim @quadratic(true, @middle, @middle) == @quadratic(false, @middle, @middle)

  (p, r) = (@middle - @low, @high - @middle)
  tips_meet(p, r, @low_scale(), @high_scale(), one())
}

proof fn tips_meet(p: Int, r: Int, g: Int, h: Int, unit: Int) {
  require p >= 0, r >= 0, p + r > 0
  require p == 0 or g * (p * (p + r)) == unit, r == 0 or h * (r * (p + r)) == unit
  claim p * p * g + r * r * h == unit
  claim p * p * p * g - r * r * r * h == (p - r) * unit
}

proof fn Heights.gain_is_between_shares(self, w: Int) {
  require @are_sorted()
  claim 3 * @wet_share(w) <= @gain(w) <= 3 * @wet_share(w + 1)

  if @low <= w < @high {
    past = w >= @middle
    @gain_when_cut(w)
    @piece_reaches_its_ends(past, w)
    @piece_reaches_its_ends(past, w + 1)
  }
}

// A triangle only gets wetter, so within a band it gains least at the bottom and most at the top.
pub proof fn Heights.gain_is_between_ends(self, bottom: Int, w: Int, top: Int) {
  require @are_sorted(), bottom <= w < top
  claim 3 * @wet_share(bottom) <= @gain(w) <= 3 * @wet_share(top)

  @gain_is_between_shares(w)
  @only_gets_wetter(bottom, w)
  @only_gets_wetter(w + 1, top)
}

proof fn Heights.only_gets_wetter(self, from: Int, to: Int) {
  require @are_sorted(), from <= to
  decreases to - from
  claim @wet_share(from) <= @wet_share(to)

  if from < to {
    @gain_is_between_shares(from)
    @only_gets_wetter(from + 1, to)
  }
}
