// The household that's saved in this browser, and its receipt.
import storage
import ./rules/household { CouponId }
import ./rules/receipt { Receipt }
import ./samples/families { sample_household }

live saved = storage.slot("household", sample_household())

pub live home = @saved.value
pub live totals = Receipt(@home)

pub fn set_clipped(id: CouponId, is_clipped: Bool) {
  @saved.change(it => it.set_clipped(id, is_clipped))
}
