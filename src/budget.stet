// All the rules for --tries: what one step of a search costs, how a recipe's searches share their
// tries, and how a failure's later recipes come to get fewer.
import ./equations { Elimination }

pub type Tries = Int where it >= 0

// The next two numbers are chosen to take no tries away from a layout of up to 20 blocks. That size
// covers common codes such as 10 + 4, and the default of 100,000 tries only just finishes its
// searches: a 10 + 10 code needs 92,377 steps. Lowering either could change those layouts' reports.

// A step counts as one try for each this many weights that it works through. In 20 blocks, no step
// works through twice as many, so each is one try.
const weights_per_try = 400

// The limit falls each time that this many full searches' worth of tries has been used. A recipe
// takes two at most, so 20 recipes are all found before it does.
const searches_per_round = 40

// The limit doesn't fall below this, which is enough to finish any search in a 10 + 4 stripe.
const least_limit = 1000

// The tries of one search.
pub type Allowance { pub readonly limit: Tries, pub readonly used: Tries = 0 }
  claim @used <= @limit

pub fn Allowance.is_used_up(self) -> Bool { @used == @limit }

// A step rewrites each spare that mentions the canceled read, and then looks through the rest for
// each block of the new equation. The last step may take more tries than are left, and pays those.
pub fn Allowance.pay_for(edit self, step: Elimination, equation: [Int]) {
  rewritten = 1 + step.coefficients.count(coefficient => coefficient != 0)
  terms = equation.count(coefficient => coefficient != 0)
  weights: i128 = rewritten * equation.size + terms * step.coefficients.size
  tries = max(1, weights / weights_per_try)
  @used = Int(min(@used + tries, @limit))
}

// The tries of one recipe. The blocks that could go next share one search's worth for their trials,
// and the one that's chosen then gets as many again. A block with no rival needs no trial.
pub data RecipeTries { each_trial: Allowance?, chosen: Allowance }

// The tries of a run of recipes. The first long searches get all that was asked for, and later ones
// get less.
pub type Budget { limit: Tries, round_size: i128, left_in_round: i128 }

pub fn Budget.new(tries: Tries) -> Budget {
  round_size: i128 = searches_per_round * tries
  Budget { limit: tries, round_size, left_in_round: round_size }
}

// Both are settled now, so the chosen block gets no fewer for what the trials spend.
pub fn Budget.for_recipe(self, candidates: Size) -> RecipeTries {
  each_trial: Allowance? = if candidates > 1 {
    Allowance { limit: @limit / candidates }
  } else {
    none
  }

  RecipeTries { each_trial, chosen: Allowance { limit: @limit } }
}

pub fn Budget.spend(edit self, tries: Tries) {
  claim min(old @limit, least_limit) <= @limit <= old @limit

  if tries < @left_in_round {
    @left_in_round -= tries
  } else if @limit > least_limit {
    @limit = max(@limit / 10, least_limit)
    @left_in_round = @round_size
  }
}

// The tries of one failure. Each width of stripe has a budget, so that a crowd of one code can't
// use up another's tries.
pub type Budgets { tries: Tries, by_width: Map<Size, Budget> }

pub fn Budgets.new(tries: Tries) -> Budgets { Budgets { tries, by_width: Map() } }

pub fn Budgets.for_width(edit self, width: Size) -> edit Budget {
  @by_width.get_or_insert(width, Budget(@tries))
}
