// Keeps the best plan up to date. The search can take a second, so it runs in a worker.
import worker
import widgets/toasts
import ./rules/household { CouponId, Household, Price }
import ./rules/plans { Advice, advise }
import ./store

pub type Outcome = no_budget | searching | too_many | found(Advice)

// Nothing is clipped in `home`, so clipping starts no search. A Map's order doesn't count for `==`,
// but the coupons' order settles ties.
data Search { home: Household, order: List<CouponId>, budget: Price }

data Answer { to: Search, advice: Advice? }

live wanted = store.home.budget.map(budget => Search {
  home: store.home.with_only([]),
  order: store.home.coupons.keys(),
  budget,
})

var answer: Answer? = none

pub live outcome = outcome_of(@wanted, @answer)

task run_search {
  restart on @wanted

  asked = @wanted else return

  // A page that has gone offline may not be able to load the worker.
  advice =
    await worker.run(() => advise(asked.home, asked.budget)) else advise(asked.home, asked.budget)
  @answer = Answer { to: asked, advice }
}

fn outcome_of(wanted: Search?, answer: Answer?) -> Outcome {
  if wanted is none { return :no_budget }
  if answer?.to != wanted { return :searching }
  if answer?.advice is some(advice) { :found(advice) } else { :too_many }
}

pub fn clip_plan() {
  store.catch_up()
  if @outcome is :found(advice) {
    store.clip_only(advice.ids)
  } else {
    toasts.show("Another tab has changed the receipt, so look at the plan again.")
  }
}
