// Which of a queue's tasks fit the team's capacity.
import ./scale { Points }

pub type Fit = fits | left_out | unsized

pub data Fitting { places: List<Fit>, points_used: Int }

spec fn total(sizes: [Points?]) -> Int { sizes.sum(size => Int(size else 0)) }

// Takes the settled tasks in order, and stops at the first that would go over the capacity.
pub fn fit(sizes: [Points?], capacity: Size) -> Fitting {
  claim result.places.size == sizes.size
  claim every i in 0..sizes.size {
    (result.places[i] is :unsized) == (sizes[i] is none)
      and (result.places[i] is :fits)
        == (sizes[i] is not none and total(sizes[..i + 1]) <= capacity)
  }

  // The team is never told that more fits than it can do.
  claim result.points_used <= capacity
  claim result.points_used == range_list(0, sizes.size)
    .sum(i => if result.places[i] is :fits { Int(sizes[i] else 0) } else { 0 })

  var places = List<Fit>(), points_used = 0, is_full = false
  for at, size in sizes {
    invariant places.size == at and 0 <= points_used <= capacity
    invariant if is_full {
      total(sizes[..at]) > capacity
    } else {
      total(sizes[..at]) == points_used
    }

    if size is some(points) {
      if points_used + points > capacity { is_full = true }
      if not is_full { points_used += points }
      places.push(if is_full { :left_out } else { :fits })
    } else {
      places.push(:unsized)
    }
  }

  Fitting { places, points_used }
}

expect fit([], 0) == Fitting { places: [], points_used: 0 }
expect fit([1], 0) == Fitting { places: [:left_out], points_used: 0 }
expect fit([5, none, 3], 8) == Fitting { places: [:fits, :unsized, :fits], points_used: 8 }
expect fit([5, 8, 1], 8) == Fitting { places: [:fits, :left_out, :left_out], points_used: 5 }
