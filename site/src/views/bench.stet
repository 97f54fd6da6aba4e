// What lies beside the receipt: the headline figures, and a tab for each thing to work on.
import widgets/tabs { Panel, Tabs }
import ../store
import ./coupons { CouponBook }
import ./factor_table { FactorTable }
import ./league { League, Verdict }
import ./summary { Summary }

table Topic | title: Str {
  coupons   | "Coupons"
  factors   | "Factors"
}

pub view Bench() {
  var topic = Topic.coupons

  <div class="bench">
    <Summary/>
    <Tabs
      id="topics"
      aria-label="Topics"
      items={Topic.all}
      selected={@topic}
      on.select={@topic = value}
    >
      view label(it) { {it.title} }
    </Tabs>
    <Panel id="topics" class="panel">
      match @topic {
        :coupons => {
          <Verdict/>
          <CouponBook/>
          if store.totals.offers.size > 1 { <League/> }
        }
        :factors => <FactorTable/>
      }
    </Panel>
  </div>
}
