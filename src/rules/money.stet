// Money is counted in whole cents.

// What a package, or a part of one, costs.
pub type Cents = Int where 0 <= it <= 10_000_000

// Splits a total into shares that differ by at most one. The first shares get what's left over.
pub fn split_evenly(total: Size, count: Size) -> List<Size> {
  require count > 0
  claim result.size == count and result.sum() == total
  claim every share in result { total / count <= share <= total / count + 1 }

  var shares = List<Size>()
  for place in 0..count {
    invariant shares.sum() == place * (total / count) + min(place, total % count)

    shares.push(total / count + if place < total % count { 1 } else { 0 })
  }

  shares
}

expect split_evenly(11, 3) == [4, 4, 3] and split_evenly(1, 2) == [1, 0]
