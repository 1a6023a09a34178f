// A draft cuts each name as tightly as it can. Once it's known which names are shown, this gives
// them back every character that there's room for.

import ./board { Seat }
import ./cutting { Room }
import ./draft { Draft, first_turn }
import ./frame { Bounds, Frame }
import ./layout { Stride }
import ./obstacles { Obstacles }
import ./rivals { Rivals }
import ./wrapping { Block }

// The labels that are shown, each of which has the same index in all four lists.
type Crowd {
  seats: List<Seat>,
  clearances: Obstacles,
  // A required name has to stay in the way of the names that it displaced, or their places would be
  // empty. It does so if it isn't clear of their common core.
  displaced: List<Bounds?>,
  last_tries: List<Try?>,
  // How many times a label has given up some room. Until one does, the room only shrinks.
  times_freed: Int = 0,
}

// A label has grown as far as it could within halfway of a rival at this distance.
data Try { distance: F64, times_freed: Int }

// The seats are in order along the axis, and their names have room as they are.
pub fn lengthen<E>(
  edit draft: Draft,
  seats: [Seat],
  stride: Stride?,
  measure: fn(Str) -> F64 fails E,
) fails E {
  claim draft.is_rewrapping_of(old draft)

  var crowd = Crowd(draft, seats, stride)
  pairs = rivals.closest_first(draft, seats)
  crowd.share(edit draft, pairs, measure)
  crowd.fill(edit draft, measure)

  // A label may have missed its half while one from another row was briefly in its way.
  if crowd.times_freed > 0 and draft.rows() > 1 and draft.frame.is_parallel() {
    crowd.share(edit draft, pairs, measure)
    crowd.fill(edit draft, measure)
  }
}

fn Crowd.new(draft: Draft, seats: [Seat], stride: Stride?) -> Crowd {
  clearances = Obstacles(seats.map(seat => clearance_of(draft, seat)))
  Crowd {
    seats,
    clearances,
    displaced: displaced_by_each(draft, seats, stride),
    last_tries: List.filled(seats.size, none),
  }
}

fn clearance_of(draft: Draft, seat: Seat) -> Bounds {
  draft.frame.clearance(draft.placement(seat).outline)
}

fn displaced_by_each(draft: Draft, seats: [Seat], stride: Stride?) -> List<Bounds?> {
  var cores = List<Bounds?>.filled(seats.size, none)
  picked = stride else return cores
  required = List.filled_by(seats.size, i => i).filter(i => draft.shapes[seats[i].rank].is_required)
  in_the_way = Obstacles(required.map(i => clearance_of(draft, seats[i])))
  shown = Set.of(seats.map(seat => seat.rank))
  var seat = first_turn(picked)
  while seat.rank < draft.shapes.size {
    if not shown.has(seat.rank) {
      place = clearance_of(draft, seat)
      i = required[in_the_way.find(place) else panic("only a required name displaces another")]
      cores[i] = place.core_with(cores[i] else place)
    }

    seat = draft.next_turn(picked, seat)
  }

  cores
}

// Lets each pair of rivals grow to halfway. The closest go first, so a label only passes halfway to
// a neighbor once that has had its chance.
fn Crowd.share<E>(edit self, edit draft: Draft, pairs: [Rivals], measure: fn(Str) -> F64 fails E)
    fails E {
  claim draft.is_rewrapping_of(old draft)

  for pair in pairs {
    Rivals { first, second, distance } = pair

    // One that's past halfway already gives way if it can, and so goes before the other.
    for i in if @should_give_way(draft, second, pair) { [second, first] } else { [first, second] } {
      if @should_give_way(draft, i, pair) {
        @refit(edit draft, i, 0, distance, measure)
      } else {
        @grow(edit draft, i, distance, measure)
      }
    }
  }
}

// Lengthens each label as far as the others allow, until none of them could keep more.
fn Crowd.fill<E>(edit self, edit draft: Draft, measure: fn(Str) -> F64 fails E) fails E {
  claim draft.is_rewrapping_of(old draft)

  loop {
    times_freed = @times_freed
    for i in 0..@seats.size { @grow(edit draft, i, F64.infinity(), measure) }
    if @times_freed == times_freed { return }
  }
}

// Text that runs along the axis may start out past halfway, if its row has turned out to hold more
// lines than it was wrapped for.
fn Crowd.should_give_way(self, draft: Draft, i: Size, pair: Rivals) -> Bool {
  block = draft.shapes[@seats[i].rank].block
  draft.frame.is_parallel()
    and not rivals.is_within_halfway(draft, pair.distance, block.width, block.lines.size)
    and rivals.are_side_by_side(draft, @seats[pair.first], @seats[pair.second])
}

// Lengthens a label, unless it's whole or has already tried with this much room.
fn Crowd.grow<E>(
  edit self,
  edit draft: Draft,
  i: Size,
  distance: F64,
  measure: fn(Str) -> F64 fails E,
) fails E {
  claim draft.is_rewrapping_of(old draft)

  kept = draft.shapes[@seats[i].rank].block.kept else return

  // Equal bands differ by rounding errors.
  if @last_tries[i] is some(last)
      and last.times_freed == @times_freed
      and distance <= last.distance + draft.frame.axis.tolerance() / 4.0 {
    return
  }

  @refit(edit draft, i, kept + 1, distance, measure)
}

// Gives a label the longest form that has room within halfway of a rival at `distance`, which may
// be infinite. If none keeps at least `to_keep` characters, the label is left as it is.
fn Crowd.refit<E>(
  edit self,
  edit draft: Draft,
  i: Size,
  to_keep: Size,
  distance: F64,
  measure: fn(Str) -> F64 fails E,
) fails E {
  claim draft.is_rewrapping_of(old draft)

  seat = @seats[i]
  shape = draft.shapes[seat.rank]
  min_kept = shape.min_kept else panic("a draft with cuts lets every name be cut")
  cuts = draft.cuts(shape.text, min_kept)
  room = Opening {
    crowd: self,
    draft,
    i,
    distance,
    fewest_lines: @fewest_lines(draft, i),
    most_lines: cuts.most_lines,
  }

  longest = cuts.longest(max(to_keep, cuts.fewest_kept()), room, measure)
  if longest is some(block) {
    if frees_room(draft.frame, shape.block, block) { @times_freed += 1 }
    draft.shapes[seat.rank].block = block
    @clearances.replace(i, clearance_of(draft, seat))
  }

  @last_tries[i] = Try { distance, times_freed: @times_freed }
}

// Whether a label gives up any of its room, if it changes from one block to the other.
pub fn frees_room(frame: Frame, from: Block, to: Block) -> Bool {
  to.width < from.width
    or to.lines.size < from.lines.size
    or (to.lines.size > from.lines.size and frame.is_slanted())
}

// With fewer lines, a slanted label would touch a neighbor however narrow it was.
fn Crowd.fewest_lines(self, draft: Draft, i: Size) -> Int {
  own = draft.shapes[@seats[i].rank].block.lines.size
  for count in 1..own {
    clearance = draft.frame.clearance(draft.outline(@seats[i], 0.0, count))
    if @clearances.is_clear_of_others(i, clearance) { return count }
  }

  own
}

// The room for label `i`, within halfway of a rival at `distance` and with the others left as they
// are.
type Opening {
  crowd: read Crowd,
  draft: read Draft,
  i: Size,
  distance: F64,
  fewest_lines: Int,
  most_lines: Int,
}

Opening is Room {
  fn might_hold(self, width: F64, line_count: Int) -> Bool {
    if not rivals.is_within_halfway(@draft, @distance, width, line_count) { return false }

    // A slanted label moves outward as it gains lines, so it may clear a neighbor that it would
    // touch with fewer.
    for count in max(line_count, @fewest_lines)..=@most_lines {
      outline = @draft.outline(@crowd.seats[@i], width, count)
      if not @draft.frame.contains(outline) { return false }
      if @crowd.clearances.is_clear_of_others(@i, @draft.frame.clearance(outline)) { return true }
      if not @draft.frame.is_slanted() { return false }
    }

    false
  }

  fn holds(self, width: F64, line_count: Int) -> Bool {
    outline = @draft.outline(@crowd.seats[@i], width, line_count)
    clearance = @draft.frame.clearance(outline)
    @draft.frame.contains(outline)
      and @crowd.clearances.is_clear_of_others(@i, clearance)
      and not (@crowd.displaced[@i] is some(core) and clearance.is_clear_of(core))
  }

  fn min_lines(self) -> Int { @fewest_lines }
}
