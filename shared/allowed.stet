// Moves a guess at a rank's value to the nearest value that a summary's certain answers allow.
//
// Rounding can settle one limit and leave a safer one open, so where a search ends depends on the
// limits that it tries. This one always starts from the whole range and halves it, whatever the
// rank and the guess. Searches for two ranks then try the same limits until they part, and the
// earlier one goes up, which keeps the results in order. Trying the guess first would be quicker,
// but would lose that.
part of scaled

fn ScaledSummary.nearest_allowed(self, rank: Rank, guess: F64) -> F64 {
  require @summary.lowest() <= guess <= @summary.highest()

  claim @summary.lowest() <= result <= @summary.highest()
  claim identical(result, float_at(Search.of(@summary).end(self, rank, place_of(guess))))

  var search = Search.of(@summary)
  spec start = search
  while search.first < search.last {
    invariant search.end(self, rank, place_of(guess)) == start.end(self, rank, place_of(guess))
    decreases search.last - search.first

    search = search.halved(self, rank, place_of(guess))
  }

  float_at(search.first)
}

// The result is one of the floats from first to last.
data Search {
  first: Place,
  last: Place,
  // Whether only certain answers have moved each end. Once the guess has moved one, it's past the
  // limits that are settled on that side, and any more such answers are only the blur of rounding.
  is_first_certain: Bool = true,
  is_last_certain: Bool = true,
} where first <= last

fn Search.of(summary: Summary) -> Search {
  require summary.count > 0

  Search { first: place_of(summary.lowest()), last: place_of(summary.highest()) }
}

fn Search.halved(self, scaled: ScaledSummary, rank: Rank, guess: Place) -> Search {
  require @first < @last

  claim result.last - result.first < @last - @first

  middle = middle_of(@first, @last)

  // Asking is slow, so this is what keeps most estimates cheap.
  if @is_first_certain or @is_last_certain {
    exceeds = scaled.certainly_exceeds(rank, float_at(middle))
    if @is_first_certain and exceeds == true { return Search { ..self, first: middle + 1 } }
    if @is_last_certain and exceeds == false { return Search { ..self, last: middle } }
  }

  if guess > middle {
    Search { ..self, first: middle + 1, is_first_certain: false }
  } else {
    Search { ..self, last: middle, is_last_certain: false }
  }
}

// The one float that's left after halving for as long as there are more.
spec fn Search.end(self, scaled: ScaledSummary, rank: Rank, guess: Place) -> Place {
  decreases @last - @first

  claim @first <= result <= @last

  if @first == @last { return @first }
  @halved(scaled, rank, guess).end(scaled, rank, guess)
}
