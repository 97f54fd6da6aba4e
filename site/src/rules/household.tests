import ./fixtures { small_household }

test "a line has no factor if that's missing, deleted or in another unit" {
  var home = small_household()
  expect home.factor_of(home.lines["commute"])?.name == "Petrol car"
  expect home.factor_of(home.lines["logs"]) is none
  expect home.factor_of(Line { ..home.lines["commute"], unit: :mile }) is none
  home.remove_factor("petrol")
  expect home.factor_of(home.lines["commute"]) is none
}

test "when someone leaves, their lines go to those who are left" {
  var home = small_household()
  home.remove_person("ann")
  expect home.sharers(home.lines["holiday"]) == ["bo"]
  expect home.sharers(home.lines["commute"]) == ["bo", "cy"]
}

test "a deleted line comes off its coupons" {
  var home = small_household()
  home.remove_line("heating")
  expect home.lines.keys() == ["commute", "holiday", "logs"]
  expect home.coupons["attic"].lines == ["logs"]
}

test "coupons take the section of the first one's first line on the receipt" {
  var home = small_household()
  expect home.section_of(["attic", "less"]) == :bills
  home.coupons["less"].lines = ["heating", "commute"]
  expect home.section_of(["less"]) == :trips
  home.coupons["less"].lines = []
  expect home.section_of(["less"]) is none
}

test "a household reads back from JSON, unless it breaks a limit" {
  text = json.encode(small_household())
  expect json.try_decode<Household>(text) == small_household()
  expect json.try_decode<Household>(text.replace(`"low":0.200`, `"low":0.900`)) is none
  expect json.try_decode<Household>(text.replace(`"percent":40`, `"percent":140`)) is none
  expect json.try_decode<Household>(`{}`) is none
}

fn five_coupons(clipped: [CouponId]) -> Household {
  var home = Household { ..small_household(), coupons: Map() }
  for name in ["a", "b", "c", "d", "e"] {
    is_clipped = clipped.has(CouponId(name))
    home.coupons[CouponId(name)] = Coupon { name, lines: ["commute"], percent: 10, is_clipped }
  }

  home
}

fn join(edit home: Household, id: CouponId, named: [CouponId]) {
  home.save_coupon(id, copy home.coupons[id], named)
}

// Each coupon's alternatives, as letters.
fn choices(home: Household) -> List<Text> {
  home.coupons.map((id, _) => home.alternatives(id).map(it => Text(it)).join(""))
}

test "naming a coupon joins the whole of its choice, and leaving one off parts it" {
  var home = five_coupons([])
  join(edit home, "a", ["b"])
  join(edit home, "c", ["d"])
  expect choices(home) == ["b", "a", "d", "c", ""]
  join(edit home, "e", ["a", "d", "gone"])
  expect choices(home) == ["bcde", "acde", "abde", "abce", "abcd"]
  join(edit home, "a", ["c", "e"])
  expect choices(home) == ["ce", "d", "ae", "b", "ac"]
  join(edit home, "a", ["b"])
  expect choices(home) == ["bd", "ad", "e", "ab", "c"]
  join(edit home, "c", [])
  expect choices(home) == ["bd", "ad", "", "ab", ""]
}

test "deleting a coupon leaves the rest as a choice, if two remain" {
  var home = five_coupons([])
  join(edit home, "a", ["b", "c"])
  home.remove_coupon("a")
  expect choices(home) == ["c", "b", "", ""]
  home.remove_coupon("c")
  expect choices(home) == ["", "", ""]
}

test "clipping a coupon, or saving a clipped one into a choice, unclips the others" {
  var home = five_coupons(["a", "b", "c", "e"])
  join(edit home, "c", ["a", "b"])
  expect home.clipped() == ["c", "e"]
  home.set_clipped("a", true)
  home.set_clipped("b", false)
  expect home.clipped() == ["a", "e"]
}

test "if an unclipped coupon joins several that are clipped, the earliest stays clipped" {
  var home = five_coupons(["b", "c", "d", "e"])
  join(edit home, "a", ["d", "c", "b"])
  expect home.clipped() == ["b", "e"]
}

test "saving a coupon with the alternatives that it had changes nothing" {
  var home = five_coupons(["b"])
  join(edit home, "a", ["b", "c"])
  before = copy home
  join(edit home, "c", ["b", "a"])
  join(edit home, "d", [])
  expect home == before
}

type Letter = a | b | c | d | e
type Edit = clip(Letter, Bool) | save(Letter, Bool, List<Letter>) | delete(Letter)

fn Letter.id(self) -> CouponId { CouponId(@name) }

test "no run of edits clips two alternatives" (edits: List<Edit>) {
  var home = five_coupons(["a", "b", "c"])
  for step in edits {
    match step {
      :clip(letter, is_clipped) => home.set_clipped(letter.id(), is_clipped)
      :save(letter, is_clipped, named) => {
        coupon = Coupon { name: letter.name, lines: [], percent: 10, is_clipped }
        home.save_coupon(letter.id(), coupon, named.map(it => it.id()))
      }
      :delete(letter) => home.remove_coupon(letter.id())
    }

    expect home.clipped()
      .flat_map(id => home.alternatives(id))
      .all(id => not home.clipped().has(id))
  }
}
