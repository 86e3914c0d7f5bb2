// Puts each contaminant's results in the unit of its limit.
import ./limits { Given, Limits }
import ./reported { Reported }
import ./rows { Row }
import ./units

// A contaminant's limit, and the unit that it's in: its own, or else that of the first result.
data Target { limit: Given, unit: Text? }

// A contaminant that has no limit is left as it is.
pub fn to_units_of_limits(edit rows: List<Row>, allowed: Limits) {
  var targets = Map<Text, Target?>()
  for edit row in rows {
    some(target) = targets.get_or_insert_by(row.contaminant, () => {
      allowed.get(row.contaminant).map(limit => Target { limit, unit: limit.unit else row.unit })
    }) else continue

    if row.unit != target.unit {
      row.sample.reported = target.convert(row)
      row.unit = target.unit
    }
  }
}

fn Target.convert(self, row: Row) -> Reported {
  (some(from), some(to)) = (row.unit, @unit)
    else fail @invalid("it has a unit, but the file has no \"unit\" column for {row.contaminant}")
  places = units.shift(from, to)
    else fail @invalid("{row.contaminant} is in {from}, which doesn't convert to {to}")
  if places == 0 { return row.sample.reported }

  if @limit.unit is none {
    fail @invalid("{row.contaminant} is in both {to} and {from}, so its limit needs a unit")
  }

  units.convert(row.sample.reported, places) else fail @invalid(
    "{row.contaminant} has {row.sample.reported.text()} {from}, which is out of range in {to}"
  )
}

fn Target.invalid(self, take problem: Text) -> limits.Invalid {
  limits.Invalid { argument: @limit.argument, problem }
}
