// Reads --limit and --share, the options whose settings can name a district, as in "N=120".
import ./scenario { District, Limit, Millimeters }
import ./shares { General, OwnShares, Percent, Sharing, Tenths }

pub data BadSetting { option: Text, setting: Text, reason: Text }

// One use of an option on the command line.
type Argument { option: Str, setting: Str }

fn Argument.error(self, reason: Str) -> BadSetting {
  BadSetting { option: @option, setting: @setting, reason }
}

// Splits CODE=VALUE into a district and its value, or returns none if there's no "=". `given` has
// the districts that this option has already named.
fn Argument.district_and_value<T>(
  self,
  districts: [District],
  given: Map<Size, T>,
) -> (Size, Str)? {
  (code, some(value)) = @setting.cut_last('=') else return none
  district =
    districts.find_where(each => each.code == code) else fail @error("no district has that code")
  if given.has(district) { fail @error("that district is given twice") }
  (district, value)
}

// Each setting is a district's code and its new limit, such as "N=120".
pub fn replace_limits(edit districts: [District], settings: [Text]) {
  var limits = Map<Size, Limit>()
  for setting in settings {
    argument = Argument { option: "--limit", setting }
    (district, value) =
      argument.district_and_value(districts, limits) else fail argument.error("expected CODE=MM")
    limits[district] = argument.read_limit(value)
  }

  for district, limit in limits { districts[district].limit = limit }
}

// Each setting is the general share, such as "45" or "max", or a district's, such as "N=12.5".
// Returns none if there are no settings.
pub fn read_sharing(districts: [District], settings: [Text]) -> Sharing? {
  if settings.is_empty() { return none }

  var general: General? = none, own: OwnShares = Map()
  for setting in settings {
    argument = Argument { option: "--share", setting }
    if argument.district_and_value(districts, own) is some((district, value)) {
      if value == "max" { fail argument.error("only the general share can be max") }
      own[district] = argument.read_percent(value)
    } else {
      if general is not none { fail argument.error("the general share is given twice") }
      general = if setting == "max" { :max } else { :percent(argument.read_percent(setting)) }
    }
  }

  Sharing { general: general else :percent(0), own }
}

fn Argument.read_limit(self, value: Str) -> Limit {
  if Millimeters.read(value) is some(number) and Limit.of(number) is some(limit) { return limit }
  fail @error("expected 0 to {scenario.max_limit_mm} mm, with at most 3 decimal places")
}

fn Argument.read_percent(self, value: Str) -> Percent {
  if Tenths.read(value) is some(number) and Percent.of(number) is some(percent) { return percent }
  fail @error("expected a percent from 0 to 100, with at most 1 decimal place")
}
