// The arithmetic of filling a length. It's done in whole ticks, so that lengths add up exactly
// however many pieces there are.

// A length, in ticks. The limit is about where an F64 stops being able to tell two ticks apart.
pub type Ticks = Int where 0 <= it <= 1 << 51

// The lengths in ticks that a piece, or a series of pieces, may have.
pub data Span { least: i128, natural: i128, most: i128 } where 0 <= least <= natural <= most

pub const no_span = Span { least: 0, natural: 0, most: 0 }

pub fn Span.allows(self, length: Ticks) -> Bool { @least <= length <= @most }

// The limits are rounded outward.
pub fn Span.half(self) -> Span {
  Span { least: @least / 2, natural: @natural / 2, most: @most - @most / 2 }
}

pub fn Span.plus(self, other: Span) -> Span {
  Span { least: @least + other.least, natural: @natural + other.natural, most: @most + other.most }
}

pub fn total(spans: [Span]) -> Span {
  claim result.least == spans.sum(span => span.least)
  claim result.natural == spans.sum(span => span.natural)
  claim result.most == spans.sum(span => span.most)

  var sum = no_span
  for span in spans { sum = sum.plus(span) }
  sum
}

// The numbers of laps that may be tried. There are none if `fewest` is more than `most`.
pub data Laps { fewest: i128, most: i128 }

// A lap takes at least a tick, so no room holds more than this.
pub const any_laps = Laps { fewest: 0, most: 1 << 51 }

pub spec fn Laps.has(self, laps: Int) -> Bool { @fewest <= laps <= @most }

// Returns how many laps to add to a base so that they fill the room with the least stretching, or
// none if no number of laps that's allowed can fill it.
pub fn count_laps(base: Span, lap: Span, room: Ticks, allowed: Laps = any_laps) -> Int? {
  require lap.least > 0

  claim if result is some(laps) { can_fill(base, lap, laps, room) and allowed.has(laps) }
  claim every other: Int {
    if can_fill(base, lap, other, room) and (allowed == any_laps or allowed.has(other)) {
      result is some(laps) and off_by(base, lap, laps, room) <= off_by(base, lap, other, room)
    }
  }

  fewest = max(-(base.most - room).floor_div(lap.most), max(allowed.fewest, 0))
  most = min((room - base.least).floor_div(lap.least), allowed.most)
  if fewest > most { return none }

  nearest = (2 * (room - base.natural) + lap.natural).floor_div(2 * lap.natural)
  Int(nearest.clamp(fewest, most))
}

pub spec fn can_fill(base: Span, lap: Span, laps: Int, room: Int) -> Bool {
  laps >= 0 and base.least + laps * lap.least <= room <= base.most + laps * lap.most
}

pub spec fn off_by(base: Span, lap: Span, laps: Int, room: Int) -> Int {
  excess = base.natural + laps * lap.natural - room
  max(excess, -excess)
}

// Divides the room among pieces, so that each uses the same fraction of the stretching or squeezing
// that it allows.
pub fn share(spans: [Span], room: Ticks) -> List<Ticks> {
  require total(spans).allows(room)

  claim result.size == spans.size and result.sum() == room
  claim every i, length in result { spans[i].least <= length <= spans[i].most }

  whole = total(spans)
  is_squeezed = room < whole.natural
  var lengths = List<Ticks>()
  var change_left = (room - whole.natural).abs(), give_left = whole.give(is_squeezed)
  for at, span in spans {
    invariant 0 <= change_left <= give_left
    invariant give_left
      == if is_squeezed {
        spans[at..].sum(rest => rest.natural) - spans[at..].sum(rest => rest.least)
      } else {
        spans[at..].sum(rest => rest.most) - spans[at..].sum(rest => rest.natural)
      }

    invariant lengths.sum() + spans[at..].sum(rest => rest.natural)
      == if is_squeezed { room + change_left } else { room - change_left }

    give = span.give(is_squeezed)
    change = portion(change_left, give, give_left)
    lengths.push(Int(if is_squeezed { span.natural - change } else { span.natural + change }))
    change_left -= change
    give_left -= give
  }

  lengths
}

fn Span.give(self, is_squeezed: Bool) -> i128 {
  if is_squeezed { @natural - @least } else { @most - @natural }
}

// Returns amount * part / whole, rounded down.
fn portion(amount: i128, part: i128, whole: i128) -> i128 {
  require 0 <= amount <= whole, 0 <= part <= whole

  claim 0 <= result <= part and 0 <= amount - result <= whole - part

  if whole == 0 { 0 } else { amount * part / whole }
}
