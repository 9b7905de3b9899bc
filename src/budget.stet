// Shares out tries among the searches for one failure. The first long searches get all that was
// asked for, and later ones get less.

pub type Tries = Int where it >= 0

// The limit falls each time that this many full searches' worth of tries has been used. A recipe
// takes two at most, so it never falls in a layout of up to 20 blocks.
const searches_per_round = 40

// The limit doesn't fall below this, which is enough to finish any search in a 10 + 4 stripe.
const least_limit = 1000

pub type Budget {
  pub readonly limit: Tries,  // the tries for the next search
  round_size: i128,
  left_in_round: i128,
}

pub fn Budget.new(tries: Tries) -> Budget {
  round_size: i128 = searches_per_round * tries
  Budget { limit: tries, round_size, left_in_round: round_size }
}

pub fn Budget.spend(edit self, tries: Tries) {
  claim min(old @limit, least_limit) <= @limit <= old @limit

  if tries < @left_in_round {
    @left_in_round -= tries
  } else if @limit > least_limit {
    @limit = max(@limit / 10, least_limit)
    @left_in_round = @round_size
  }
}
