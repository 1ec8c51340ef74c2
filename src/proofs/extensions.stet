// Why the search keeps within the budget and the tenants' limits.
part of extensions

spec fn bill_for(offers: [Offer], months: [Extension]) -> Int {
  range_list(0, min(offers.size, months.size)).sum(i => months[i] * offers[i].price)
}

// Each tenant would accept their extension, and the bill is what those cost.
spec fn Draft.is_priced(self, offers: [Offer]) -> Bool {
  @months.size == offers.size
    and (every i, offer in offers { @months[i] <= offer.most })
    and @bill == bill_for(offers, @months)
}

spec fn Draft.is_affordable(self, bounds: Bounds) -> Bool {
  @is_priced(bounds.offers) and @bill <= bounds.budget
}

spec fn Draft.can_afford(self, bounds: Bounds, i: Size, months: Int) -> Bool {
  i < min(bounds.offers.size, @months.size)
    and months <= bounds.offers[i].most
    and @bill + (months - @months[i]) * bounds.offers[i].price <= bounds.budget
}

proof fn bills_agree(suites: [Suite], offers: [Offer], months: [Extension]) {
  require offers.size == suites.size, months.size == suites.size
  require every i, suite in suites {
    months[i] == (suite.lease?.planned_extension else 0)
      and offers[i].price == (suite.lease?.extension_cost else 0)
  }

  claim bill_for(offers, months) == rules.bill_of(suites)
}
