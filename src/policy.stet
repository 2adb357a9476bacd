// The store's promise: how long it lasts, what it adds, and what it leaves out.
import json { Json }
import ./names { Names }
import ./offers { Offer }
import ./orders { Purchase }

// A day is 24 hours, whatever the local clocks do.
pub type Days = Int where it >= 0

pub type Percent = Int where 0 <= it <= 100

pub data Policy {
  window_days: Days,                              // How long after a purchase a drop counts.
  category_window_days: Map<Text, Days> = Map(),  // For categories that have their own window.
  grace_days: Days = 0,                           // How long after the window a claim may be made.
  bonus_percent: Percent = 0,                     // How much of the difference is refunded on top.
  excluded_products: Names = Names(),
  excluded_categories: Names = Names(),
  excluded_sellers: Names = Names(),
  excluded_labels: Names = Names(),
}

Policy is Json

spec fn Policy.days_for(self, purchase: Purchase) -> Int {
  if @category_window_days.has(purchase.category) {
    @category_window_days[purchase.category]
  } else {
    @window_days
  }
}

// No Duration is longer than 2^60 microseconds, which is about 36,000 years.
spec fn micros_in(days: Int) -> Int { min(days * 86_400_000_000, 1 << 60) }

internal fn Policy.window(self, purchase: Purchase) -> Duration {
  claim result.micros() == micros_in(@days_for(purchase))

  24h * (@category_window_days.get(purchase.category) else @window_days)
}

internal fn Policy.window_has_closed(self, purchase: Purchase, moment: Moment) -> Bool {
  claim result == ((moment - purchase.bought_at).micros() >= micros_in(@days_for(purchase)))

  moment - purchase.bought_at >= @window(purchase)
}

internal fn Policy.is_too_late_to_claim(self, purchase: Purchase, moment: Moment) -> Bool {
  claim result
    == ((moment - purchase.bought_at).micros() >= micros_in(@days_for(purchase) + @grace_days))

  // Nobody is turned away while a drop would still count.
  claim if result { @window_has_closed(purchase, moment) }

  moment - purchase.bought_at >= @window(purchase) + 24h * @grace_days
}

pub spec fn Policy.full_bonus(self, cents: Int) -> Int { cents * @bonus_percent / 100 }

pub spec fn Policy.bonus_due(self, difference: Int, paid: Int) -> Int {
  min(@full_bonus(difference), paid - difference)
}

internal fn Policy.excludes_goods(self, purchase: Purchase) -> Bool {
  @excluded_products.has(purchase.product) or @excluded_categories.has(purchase.category)
}

internal fn Policy.excludes_seller(self, offer: Offer) -> Bool {
  @excluded_sellers.has(offer.seller)
}

internal fn Policy.excludes_label(self, offer: Offer) -> Bool {
  @excluded_labels.has_any(offer.labels)
}
