import ./store
import ./views/coupons { CouponBook }
import ./views/league { League, Verdict }
import ./views/paper { Paper }
import ./views/summary { Summary }

view Page() {
  <div class="desk">
    <header class="masthead">
      <hgroup>
        <h1>"Household Carbon Receipt"</h1>
        <p>"Ring up your year, clip on your good intentions, and see which would matter most."</p>
      </hgroup>
    </header>
    <main>
      <div class="till"><Paper/></div>
      <div class="bench">
        <Summary/>
        <Verdict/>
        <CouponBook/>
        if store.totals.offers.size > 1 { <League/> }
      </div>
    </main>
  </div>
}
