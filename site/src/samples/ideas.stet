// Changes that the page suggests, for whichever lines use the sample factors that they're about.
import ../rules/household { Coupon, CouponId, Household, Percent, Ratio, Swap }
import ./factors { Sample }

pub table Idea  | title: Str                   | percent: Percent | to: Sample?      | ratio: Ratio {
  drive_less    | "Drive less"                 | 20               | none             | 1
  electric_car  | "Switch to an electric car"  | 100              | :electric_car    | 1
  fly_less      | "Fly half as often"          | 50               | none             | 1
  train         | "Go by train"                | 100              | :train           | 1
  attic         | "Insulate the attic"         | 15               | none             | 1
  thermostat    | "Turn the heating down 1°"   | 8                | none             | 1
  heat_pump     | "Fit a heat pump"            | 100              | :grid_power      | 0.28
  drop_oil      | "Swap oil for a heat pump"   | 100              | :grid_power      | 2.8
  solar         | "Put up solar panels"        | 35               | :solar_power     | 1
  beans         | "Beans for half the beef"    | 50               | :plant_meal      | 1
  meat_free_day | "Meat-free Mondays"          | 14               | :vegetarian_meal | 1
  oat_milk      | "Switch to oat milk"         | 100              | :oat_milk        | 1
  used_clothes  | "Buy half our clothes used"  | 50               | :used_clothes    | 1
  keep_gadgets  | "Keep gadgets twice as long" | 50               | none             | 1
}

table Idea.applies_to(self) -> List<Sample> {
  :drive_less or :electric_car => [:petrol_car, :diesel_car, :hybrid_car]
  :fly_less                    => [:short_flight, :long_flight]
  :train                       => [:short_flight]
  :attic or :thermostat        => [:gas, :heating_oil]
  :heat_pump                   => [:gas]
  :drop_oil                    => [:heating_oil]
  :solar                       => [:grid_power]
  :beans                       => [:beef_meal]
  :meat_free_day               => [:beef_meal, :chicken_meal]
  :oat_milk                    => [:dairy_milk]
  :used_clothes                => [:new_clothes]
  :keep_gadgets                => [:new_phone, :laptop]
}

pub fn Idea.id(self) -> CouponId { CouponId(@name) }

pub fn Idea.coupon(self, home: Household) -> Coupon {
  samples = @applies_to()
  Coupon {
    name: @title,
    lines: home.lines.filter((_, line) => samples.any(it => line.factor == it.id())).keys(),
    percent: @percent,
    swap: @to.map(to => Swap { from: samples[0].unit, to: to.id(), ratio: @ratio }),
  }
}

// The ideas that suit a household's lines, and that it hasn't already made into coupons.
pub fn ideas_for(home: Household) -> List<Idea> {
  Idea.all.filter(
    idea => not home.coupons.has(idea.id()) and not idea.coupon(home).lines.is_empty()
  )
}
