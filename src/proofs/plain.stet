// How the plain run's values correspond to those of rules.stet.
part of plain

// This is `cash` for claims, whose arithmetic can't overflow.
pub spec fn Statement.exact_cash(self) -> Int { @rent - @refits - @costs }

spec fn tenure_of(tenancy: Tenancy?) -> Tenure? {
  Tenancy { is_first, rent, first_paid_month, last_month } = try tenancy
  Tenure { is_first, rent, first_paid_month, last_month }
}

spec fn site_of(suite: Suite, key: u32) -> Site {
  Site.of(suite, key, suite.lease?.planned_term else suite.term)
}

// Each suite is under the lease that the rules give it when `month` begins.
spec fn follows(future: Future, suites: [Suite], tenancies: [Tenancy?], month: Int) -> Bool {
  future.sites.size == suites.size
    and tenancies.size == suites.size
    and every i, site in future.sites {
      site == site_of(suites[i], rules.suite_keys(suites)[i])
        and tenure_of(tenancies[i]) == site.tenure(future.luck, month)
    }
}
