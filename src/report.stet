// Words the results for a terminal.
import ./building { Building }

pub fn heading(building: Building) -> Text {
  vacant = building.suites.filter(suite => suite.lease is none).sum(suite => suite.area)
  "{building.suites.size.with_noun("suite", "suites")} with a floor area of "
    + "{building.area().with_commas()}, of which {percent(vacant, building.area())} is vacant.\n"
}

fn percent(part: Int, whole: Int) -> Text {
  "{part.mul_div(100, whole, :half_up) else panic("the whole is never 0")}%"
}
