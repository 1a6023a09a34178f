// Decides whether an axis's category names should be wrapped, staggered, tilted, shortened or
// thinned, using their true rotated outlines and a limited depth. Start at `arrange`.

pub module

import ./axis
import ./board
import ./draft { Draft }
import ./finishing
import ./frame
import ./layout
import ./names
import ./refitting
import ./remedy { Attempt }
import ./rules
import ./seating
import ./thinning { Thinned }

pub type Axis = axis.Axis
pub type Side = axis.Side
pub type Category = names.Category
pub type Problem = names.Problem
pub type Remedy = remedy.Remedy
pub type Shortening = remedy.Shortening
pub type Cut = remedy.Cut
pub type Mark = remedy.Mark
pub type Angle = remedy.Angle
pub type Count = remedy.Count
pub type Layout = layout.Layout
pub type Label = layout.Label
pub type Stride = layout.Stride
pub type Point = frame.Point
pub type Align = frame.Align

// An order that suits most charts, from the easiest to read to the most compact.
pub const usual_remedies: List<Remedy> = [
  Remedy.wrap(),
  Remedy.stagger(),
  Remedy.tilt(-30.0),
  Remedy.tilt(-45.0),
  Remedy.tilt(-60.0),
  Remedy.tilt(-90.0),
  Remedy { angle: -90.0, max_lines: Int.max_value() },
]

// Lays out the names plainly if they fit, and otherwise by the first remedy that shows them all.
// If none does, it skips names, under whichever remedy shows the most with text.
//
// `measure` returns the width of one line of text, and may fail, which ends the call.
pub fn arrange<E>(
  categories: [Category],
  axis: Axis,
  remedies: [Remedy],
  measure: fn(Str) -> F64 fails E,
) -> Layout fails Problem | E {
  claim if succeeds {
    rules.is_legible(result, frame.Frame.new(axis, result.remedy.angle))
  }

  claim if succeeds {
    every index, category in categories {
      if category.is_required { rules.shows(result, index) }
    }
  }

  claim if succeeds {
    every label in result.labels {
      label.index < categories.size
        and rules.stands_at(label, axis, categories[label.index].position)
    }
  }

  claim if succeeds { rules.shortens_as_permitted(result) }

  // Plain text comes first, and then the caller's remedies in the caller's order.
  claim before arrange_in_order(_, _, permitted, _) {
    identical(permitted, remedy.attempts_at([Remedy.plain()] + remedies))
  }

  // The search gets every name and the caller's axis, and its layout is returned as it is. So its
  // claims about remedies and skipping hold here too.
  claim before arrange_in_order(searched, area, _, _) {
    identical(area, axis)
      and last names.in_axis_order(_, _, _) returned sorted
      and identical(sorted, searched)
  }

  claim before names.in_axis_order(given, _, _) { identical(given, categories) }
  claim if succeeds {
    last arrange_in_order(_, _, _, _) returned arranged and identical(arranged, result)
  }

  // A refusal is the search's too, unless `measure` itself failed that way.
  claim if fails Problem.no_room_for_required {
    arrange_in_order failed or names.in_axis_order failed
  }

  if not axis.is_valid() { fail Problem.bad_axis }

  ordered = names.in_axis_order(categories, axis, line => names.checked_width(line, measure(line)))
  arrange_in_order(
    ordered,
    axis,
    remedy.attempts_at([Remedy.plain()] + remedies),
    line => names.checked_width(line, measure(line)),
  )
}

fn arrange_in_order<E>(
  ordered: [names.Name],
  axis: Axis,
  permitted: [Attempt],
  measure: fn(Str) -> F64 fails E,
) -> Layout fails Problem | E {
  proved require permitted.size > 0
  claim if succeeds {
    rules.is_legible(result, frame.Frame.new(axis, result.remedy.angle))
  }

  claim if succeeds { rules.keeps_stride(result, ordered) }
  claim if succeeds { rules.shortens_as_permitted(result) }
  claim if succeeds {
    every label in result.labels {
      any name in ordered {
        name.index == label.index and rules.stands_at(label, axis, name.position)
      }
    }
  }

  // The remedies are tried in order, and none is tried after one has placed every name.
  claim before refitting.place_all(tried, _) {
    refitting.place_all.calls.size < permitted.size
      and identical(tried.remedy, permitted[refitting.place_all.calls.size].remedy)
      and tried.cuts_only_if(permitted[refitting.place_all.calls.size].may_cut)
      and tried.has_names(ordered)
      and every refitting.place_all(_, _) returned placed { placed is none }
  }

  // Thinning may turn out to skip nothing, so a remedy isn't given up until that has failed too.
  claim before refitting.place_all(_, _) {
    seating.thin.calls.size == refitting.place_all.calls.size
      and every seating.thin(_, _) returned outcome {
        if outcome is some(thinned) { thinned.placements.size != ordered.size }
      }
  }

  // A name is only skipped once they have all been tried, and have all failed.
  claim if succeeds and result.labels.size < ordered.size {
    refitting.place_all.calls.size == permitted.size
      and every refitting.place_all(_, _) returned placed { placed is none }
  }

  // The result comes from placements that only leave out a name of the stride for a required one.
  claim before finishing.finish(draft, placements, stride, _) {
    draft.has_names(ordered) and thinning.is_thinned_by(draft, placements, stride)
  }

  claim if succeeds {
    last finishing.finish(_, _, _, _) returned finished and identical(finished, result)
  }

  // Each remedy gets its turn at thinning too, and none shows more names with text than the one
  // that's used.
  claim before seating.thin(tried, _) {
    seating.thin.calls.size < permitted.size
      and identical(tried.remedy, permitted[seating.thin.calls.size].remedy)
      and tried.cuts_only_if(permitted[seating.thin.calls.size].may_cut)
      and tried.has_names(ordered)
  }

  claim if succeeds and result.labels.size < ordered.size {
    seating.thin.calls.size == permitted.size
  }

  claim before finishing.finish(draft, placements, _, _) {
    placements.size == ordered.size or every seating.thin(_, _) returned outcome {
      if outcome is some(thinned) {
        thinned.draft.count_with_text(thinned.placements) <= draft.count_with_text(placements)
      }
    }
  }

  // The winner gains nothing after it's chosen, so no loser could have done better in its place.
  claim before finishing.finish(_, placements, _, _) {
    (any refitting.place_all(_, _) returned placed { placed is not none })
      or any seating.thin(_, _) returned outcome {
        outcome is some(thinned) and identical(thinned.placements, placements)
      }
  }

  // There's only a refusal if a name is required, and no remedy found room.
  claim if fails Problem.no_room_for_required {
    (any name in ordered { name.is_required })
      and seating.thin.calls.size == permitted.size
      and every seating.thin(_, _) returned outcome { outcome is none }
  }

  var best: Thinned? = none
  for at, attempt in permitted {
    invariant refitting.place_all.calls.size == at and seating.thin.calls.size == at

    // The loop only goes on while every remedy so far has failed to show all the names.
    invariant every refitting.place_all(_, _) returned placed { placed is none }
    invariant if at > 0 and best is none {
      any name in ordered { name.is_required }
    }

    invariant every seating.thin(_, _) returned outcome {
      if outcome is some(thinned) {
        thinned.placements.size != ordered.size
          and best is some(found)
          and thinned.score() <= found.score()
      }
    }

    invariant if best is some(found) {
      identical(found.draft.frame, frame.Frame.new(axis, found.draft.remedy.angle))
        and board.is_legible(found.draft.frame, found.placements)
        and found.draft.has_names(ordered)
        and found.draft.cuts_as_permitted()
        and thinning.is_thinned_by(found.draft, found.placements, found.stride)
    }

    fresh = Draft.new(ordered, axis, attempt, measure)
    var draft = copy fresh
    if refitting.place_all(edit draft, measure) is some(placements) {
      return finishing.finish(draft, placements, Stride { first: 0, step: 1 }, measure)
    }

    // Thinning lets rows reach in between each other, and seats required names out of turn. So it
    // may have to skip nothing. It gets the fresh draft, which the search hasn't rewrapped.
    thinned = seating.thin(fresh, measure) else continue
    if thinned.placements.size == ordered.size {
      finished = finishing.finish(thinned.draft, thinned.placements, thinned.stride, measure)
      proof labels_keep_stride(thinned, ordered, finished)
      return finished
    }

    if best is some(earlier) and not beats(thinned, earlier, measure) { continue }
    best = thinned
  }

  winner = best else fail Problem.no_room_for_required
  finished = finishing.finish(winner.draft, winner.placements, winner.stride, measure)
  proof labels_keep_stride(winner, ordered, finished)
  finished
}

// Chooses between two attempts that both skip names.
fn beats<E>(later: Thinned, earlier: Thinned, measure: fn(Str) -> F64 fails E) -> Bool fails E {
  claim if succeeds {
    if result { later.score() >= earlier.score() } else { later.score() <= earlier.score() }
  }

  if later.score() != earlier.score() { return later.score() > earlier.score() }

  // A tie goes to the earlier, unless these are one remedy's attempts without cuts and with them.
  if later.draft.remedy != earlier.draft.remedy or not later.draft.may_cut() { return false }

  // The attempt without cuts may have passed over an earlier stride just to keep its names whole.
  if ranks_with_text(later) != ranks_with_text(earlier) { return true }

  // They show the same names, so cutting any would be for nothing.
  drawn = finishing.relaxed(later.draft, later.placements, later.stride, measure)
  not drawn.draft.has_cuts(drawn.placements.map(placement => placement.seat))
}

fn ranks_with_text(thinned: Thinned) -> List<Size> {
  thinned.placements
    .map(placement => placement.seat.rank)
    .filter(rank => not thinned.draft.shapes[rank].is_blank)
}

proof fn labels_keep_stride(thinned: Thinned, ordered: [names.Name], finished: Layout) {
  require thinned.draft.has_names(ordered)
  require thinning.is_thinned_by(thinned.draft, thinned.placements, thinned.stride)
  require thinned.draft.is_labeled_by(finished, thinned.placements)
    and finished.stride == thinned.stride
  claim rules.keeps_stride(finished, ordered)
}

// Makes a category of each name, in equal bands that run from `start` to `end`.
pub fn even_bands(texts: [Text], start: F64, end: F64) -> List<Category> {
  band = (end - start) / F64(texts.size)
  List.filled_by(texts.size, i => Category {
    name: texts[i],
    position: start + band * (F64(i) + 0.5),
  })
}
