import ./views/coupons { CouponBook }
import ./views/paper { Paper }

view Page() {
  <div class="desk">
    <header class="masthead">
      <hgroup>
        <h1>"Household Carbon Receipt"</h1>
        <p>"Ring up your year, clip on your good intentions, and see which would matter most."</p>
      </hgroup>
    </header>
    <main>
      <div class="till"><Paper/></div>
      <div class="bench"><CouponBook/></div>
    </main>
  </div>
}
