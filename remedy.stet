// The ways of making room for crowded names.

// In degrees, clockwise, as in SVG and on a canvas. Text at a greater angle would be upside down.
pub type Angle = F64 where -90.0 <= it <= 90.0

pub type Count = Int where it >= 1

// Where a shortened name has its mark.
pub type Cut = end | start | middle

// What stands for the characters that a cut takes out, which may be nothing. To check text from
// outside, use `Mark.of(text)`.
pub type Mark = Text where not it.chars.any(c => c.is_space()), "can't have a space or a line break"

// A cut keeps at least `min_kept` characters, not counting the mark.
pub data Shortening { cut: Cut = :end, min_kept: Count = 4, mark: Mark = "…" }

// Set several fields to combine remedies, as in `Remedy { angle: -45.0, max_lines: 2 }`.
pub data Remedy {
  // The most lines that a name may be wrapped into. Its own line breaks are kept in any case.
  max_lines: Count = 1,
  // Names take turns among this many rows, which beside a left or right axis are columns.
  rows: Count = 1,
  angle: Angle = 0.0,
  // Permits names to be shortened, if they can't all be shown whole.
  shortening: Shortening? = none,
}

// Level text, as it's drawn when there's room for it.
pub fn Remedy.plain() -> Remedy { Remedy {} }

// By default, only the room beside the axis limits the number of lines.
pub fn Remedy.wrap(max_lines: Count = Int.max_value()) -> Remedy { Remedy { max_lines } }

pub fn Remedy.stagger(rows: Count = 2) -> Remedy { Remedy { rows } }

// Text at a negative angle rises to the right.
pub fn Remedy.tilt(angle: Angle) -> Remedy { Remedy { angle } }

pub fn Remedy.shorten(cut: Cut = :end, min_kept: Count = 4, take mark: Mark = "…") -> Remedy {
  Remedy { shortening: Shortening { cut, min_kept, mark } }
}

// A remedy that permits shortening is tried with whole names, and then with cuts.
pub data Attempt { remedy: Remedy, may_cut: Bool }

pub fn attempts_at(remedies: [Remedy]) -> List<Attempt> {
  // Each remedy is tried with whole names, in order.
  claim identical(
    result.filter(attempt => not attempt.may_cut).map(attempt => attempt.remedy),
    remedies,
  )

  // Just those that permit it are then tried with cuts, before the next remedy.
  claim every i, attempt in result {
    if attempt.may_cut {
      attempt.remedy.shortening is not none
        and i > 0
        and identical(result[i - 1], Attempt { ..attempt, may_cut: false })
    } else if attempt.remedy.shortening is not none {
      i + 1 < result.size and result[i + 1].may_cut
    }
  }

  var attempts = List<Attempt>()
  for remedy in remedies {
    attempts.push(Attempt { remedy, may_cut: false })
    if remedy.shortening is not none { attempts.push(Attempt { remedy, may_cut: true }) }
  }

  attempts
}
