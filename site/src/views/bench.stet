// What lies beside the receipt: the headline figures, and a tab for each thing to work on.
import widgets/tabs { Panel, Tabs }
import ../samples/families { sample_household }
import ../store
import ./best_plan { BestPlan }
import ./coupons { CouponBook }
import ./factor_table { FactorTable }
import ./league { League, Verdict }
import ./paper { Paper }
import ./people { People }
import ./summary { Summary }

// At this width app.css has no room for the receipt beside the tabs, so it becomes one of them.
const narrow_window = "(max-width: 62rem)"

table Topic | title: Str {
  receipt   | "Receipt"
  coupons   | "Coupons"
  people    | "People"
  factors   | "Factors"
}

pub view Bench() {
  var is_narrow = Window.matches_media(narrow_window)
  var chosen = Topic.receipt
  live topics = Topic.all.filter(it => it != :receipt or @is_narrow)
  live topic = if @topics.has(@chosen) { @chosen } else { Topic.coupons }

  task follow_width {
    loop {
      await Window.wait_for(["resize"])
      @is_narrow = Window.matches_media(narrow_window)
    }
  }

  <div class="bench">
    <Summary/>
    <Tabs
      id="topics"
      aria-label="Topics"
      items={@topics}
      selected={@topic}
      on.select={@chosen = value}
    >
      view label(it) { {it.title} }
    </Tabs>
    <Panel id="topics" class="panel">
      match @topic {
        :receipt => <Paper/>
        :coupons if store.home.lines.is_empty() and store.home.coupons.is_empty() => <FirstSteps/>
        :coupons => {
          <Verdict/>
          <CouponBook/>
          <BestPlan/>
          if store.totals.offers.size > 1 { <League/> }
        }
        :people => <People/>
        :factors => <FactorTable/>
      }
    </Panel>
  </div>
}

view FirstSteps() {
  <section class="sheet">
    <header><h2>"Begin with the receipt"</h2></header>
    <ol>
      <li>"Under People, add who lives with you, so that trips can be shared."</li>
      <li>"Add the year's trips, fuel bills, meals and purchases. Rough figures will do."</li>
      <li>"Coupons that suit your lines will be suggested here, or you can write your own."</li>
      <li>"Clip them on, and see what each one adds once the others have been made."</li>
    </ol>
    <button class="link" on.click={show_sample()}>"Or look at the sample family"</button>
  </section>
}

action show_sample() {
  skip if running

  confirmation = store.Confirmation {
    title: "Replace this receipt?",
    detail: "Your people and factors will give way to the sample family's.",
    accept: "Replace it",
  }

  await store.ask_to_replace(sample_household(), confirmation, "This is the sample family.")
}
