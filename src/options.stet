// How a pattern is applied to a path.
import ./fit { Span, Ticks }

pub data Options {
  // Whether each stretch is mirrored about its midpoint.
  is_symmetric: Bool = false,
  // The path is split wherever it turns by at least this many degrees.
  corner_angle: F64 = 25,
  // Roughly how far a bent outline may be from the true curve, in the path's own units. Details of
  // the path that are smaller than this are ignored.
  tolerance: F64 = 0.01,
}

const ticks_per_tolerance = 1000.0

internal fn Options.tick(self) -> F64 { @tolerance / ticks_per_tolerance }

internal fn Options.ticks(self, length: F64) -> Ticks { whole((length / @tick()).round()) }

// The limits are rounded outward, so that rounding never spoils an exact fit.
internal fn Options.span(self, least: F64, natural: F64, most: F64) -> Span {
  Span {
    least: whole((least / @tick()).floor()),
    natural: @ticks(natural),
    most: whole((most / @tick()).ceil()),
  }
}

fn whole(ticks: F64) -> Ticks {
  ticks.to_int(0, 1 << 51) else panic("lengths have been checked")
}
