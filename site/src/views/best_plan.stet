// The budget, and the plan that saves most within it.
import browser
import icons { Icon }
import ../planner
import ../rules/estimate { Estimate }
import ../rules/plans { Advice, most_candidates }
import ../store
import ../wording { kg, kg_range, listed, marked, money, price_tag }

const budget_limits = "“Budget” takes a whole number from 0 to 1,000,000."

pub view BestPlan() {
  <section class="sheet plan">
    <header>
      <h2>"The best plan you can afford"</h2>
      <p>
        "These are the coupons that save most together within your budget. It goes by single figures, so another plan could turn out to save more."
      </p>
    </header>
    <BudgetField/>
    <div class="answer" aria-live="polite">
      match planner.outcome {
        :no_budget => <p class="muted">"Enter a budget, and give your coupons their prices."</p>
        :searching => <p class="muted">"Comparing plans…"</p>
        :too_many => <p>
          "More than {most_candidates} coupons are within this budget, which makes too many plans to compare. Lower it, or blank some prices."
        </p>
        :found(advice) => {
          if advice.ids.is_empty() {
            <p>"No plan within this budget saves anything."</p>
          } else {
            <Plan advice={advice}/>
          }
          <Caveat advice={advice}/>
        }
      }
    </div>
  </section>
}

view BudgetField() {
  fn explain_refusals(field: HTMLInputElement) {
    field.on_invalid(_ => field.set_custom_validity(budget_limits))
  }

  // The budget is saved as the field is left, so sending the form has nothing more to do.
  <form on.submit={}>
    <div class="field-row">
      <label>
        "Budget"
        <input
          inputmode="numeric"
          value={store.home.budget}
          on.mount={explain_refusals(element)}
          on.change={store.set_budget(value)}
        />
      </label>
      <button>"Find the best plan"</button>
    </div>
    <p class="danger limits">{budget_limits}</p>
  </form>
}

view Plan(advice: Advice) {
  <ul>
    for id in advice.ids {
      coupon = store.home.coupons.get(id) else continue
      <li data-category={store.home.section_of([id])}>
        <span class="name">{coupon.name}</span><span class="tag">{price_tag(coupon.price)}</span>
      </li>
    }
  </ul>
  <dl>
    <div>
      <dt>"It costs"</dt>
      <dd class="figure">{money(advice.cost)}</dd>
      if store.home.budget is some(budget) { <dd>"of your {budget.with_commas()}"</dd> }
    </div>
    <Figure label="It saves" weight={advice.saved}/>
    <Figure label="New total" weight={advice.planned}/>
  </dl>
  <div class="row">
    <button on.click={planner.clip_plan()}><Icon name={icons.paperclip}/>"Clip this plan"</button>
    if store.home.clipped() == advice.ids { <span class="badge success">"clipped"</span> }
  </div>
}

view Figure(label: Str, weight: Estimate) {
  <div>
    <dt>{label}</dt>
    <dd class="figure">{marked(weight, range => "{kg(range.middle)} kg")}</dd>
    if weight.range() is some(range) { <dd class="ends">{kg_range(range)}</dd> }
  </div>
}

view Caveat(advice: Advice) {
  live unpriced = store.home.coupon_names(advice.unpriced)
  live incomplete = store.home.coupon_names(advice.incomplete)

  if @unpriced.is_empty() and @incomplete.is_empty() { return }

  <div class="gaps">
    <p><mark>"This only goes by what's known."</mark></p>
    if not @unpriced.is_empty() { <p>"Left out for having no price: {listed(@unpriced)}."</p> }
    if not @incomplete.is_empty() {
      <p>"Some or all of the saving is unknown for: {listed(@incomplete)}."</p>
    }
  </div>
}
