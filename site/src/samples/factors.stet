// The factors that a household starts with, in kg of CO₂e for each unit. They're of the size that
// published tables give, but aren't taken from one, and the page calls them samples.
import ../rules/household { Category, Factor, FactorId, KgPerUnit, Unit }

pub table Sample  | title: Str             | category: Category | unit: Unit | low: KgPerUnit | high: KgPerUnit {
  petrol_car      | "Petrol car"           | :trips             | :km        | 0.17           | 0.27
  diesel_car      | "Diesel car"           | :trips             | :km        | 0.17           | 0.26
  hybrid_car      | "Hybrid car"           | :trips             | :km        | 0.12           | 0.18
  electric_car    | "Electric car"         | :trips             | :km        | 0.03           | 0.10
  bicycle         | "Bike or e-bike"       | :trips             | :km        | 0.002          | 0.02
  bus             | "Bus"                  | :trips             | :seat_km   | 0.06           | 0.13
  train           | "Train"                | :trips             | :seat_km   | 0.01           | 0.06
  short_flight    | "Short flight"         | :trips             | :seat_km   | 0.13           | 0.28
  long_flight     | "Long flight"          | :trips             | :seat_km   | 0.10           | 0.24
  grid_power      | "Grid electricity"     | :bills             | :kwh       | 0.15           | 0.45
  solar_power     | "Solar electricity"    | :bills             | :kwh       | 0.02           | 0.07
  gas             | "Natural gas"          | :bills             | :kwh       | 0.19           | 0.24
  heating_oil     | "Heating oil"          | :bills             | :litre     | 2.8            | 3.3
  beef_meal       | "Beef or lamb meal"    | :meals             | :portion   | 3.5            | 9
  chicken_meal    | "Chicken or pork meal" | :meals             | :portion   | 1.2            | 2.4
  fish_meal       | "Fish meal"            | :meals             | :portion   | 1              | 2.8
  vegetarian_meal | "Vegetarian meal"      | :meals             | :portion   | 0.6            | 1.3
  plant_meal      | "Plant-based meal"     | :meals             | :portion   | 0.4            | 0.9
  dairy_milk      | "Dairy milk"           | :meals             | :litre     | 1.2            | 3.2
  oat_milk        | "Oat milk"             | :meals             | :litre     | 0.3            | 0.9
  new_clothes     | "New clothes"          | :purchases         | :item      | 7              | 25
  used_clothes    | "Second-hand clothes"  | :purchases         | :item      | 0.5            | 3
  new_phone       | "New phone"            | :purchases         | :item      | 50             | 90
  used_phone      | "Refurbished phone"    | :purchases         | :item      | 8              | 25
  laptop          | "New laptop"           | :purchases         | :item      | 180            | 400
  furniture       | "Furniture"            | :purchases         | :item      | 40             | 250
}

pub fn Sample.id(self) -> FactorId { FactorId(@name) }

pub fn Sample.factor(self) -> Factor {
  Factor { name: @title, category: @category, unit: @unit, low: @low, high: @high }
}

pub fn sample_factors() -> Map<FactorId, Factor> {
  Map.of(Sample.all, sample => (sample.id(), sample.factor()))
}
