// What lies beside the receipt: the headline figures, and a tab for each thing to work on.
import widgets/tabs { Panel, Tabs }
import ../samples/families { sample_household }
import ../store
import ./coupons { CouponBook }
import ./factor_table { FactorTable }
import ./league { League, Verdict }
import ./people { People }
import ./summary { Summary }

table Topic | title: Str {
  coupons   | "Coupons"
  people    | "People"
  factors   | "Factors"
}

pub view Bench() {
  var topic = Topic.coupons

  <div class="bench">
    <Summary/>
    <Tabs
      id="topics"
      aria-label="Topics"
      items={Topic.all}
      selected={@topic}
      on.select={@topic = value}
    >
      view label(it) { {it.title} }
    </Tabs>
    <Panel id="topics" class="panel">
      match @topic {
        :coupons if store.home.lines.is_empty() and store.home.coupons.is_empty() => <FirstSteps/>
        :coupons => {
          <Verdict/>
          <CouponBook/>
          if store.totals.offers.size > 1 { <League/> }
        }
        :people => <People/>
        :factors => <FactorTable/>
      }
    </Panel>
  </div>
}

view FirstSteps() {
  <section class="sheet">
    <header><h2>"Begin with the receipt"</h2></header>
    <ol>
      <li>"Add the year's trips, fuel bills, meals and purchases. Rough figures will do."</li>
      <li>"Coupons that suit your lines will be suggested here, or you can write your own."</li>
      <li>"Clip them on, and see what each one adds once the others have been made."</li>
    </ol>
    <button
      class="link"
      on.click={store.replace_with(sample_household(), "This is the sample family.")}
    >
      "Or look at the sample family"
    </button>
  </section>
}
