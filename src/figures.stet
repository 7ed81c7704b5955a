// How figures are written, in notices and tables alike.

pub fn kwh(watt_hours: Int) -> Text { "{(F64(watt_hours) / 1000.0).to_fixed(1)} kWh" }

// Returns `part` as a share of `whole`, to the nearest percent.
pub fn percent(part: Int, whole: Int) -> Text { "{(F64(part) * 100.0 / F64(whole)).to_fixed(0)}%" }
