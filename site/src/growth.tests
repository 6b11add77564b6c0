import ./division { divide }
import ./helpers { Claims }

fn height_at(line: [Corner], estate: F64) -> F64 {
  after = max(line.partition_point(corner => corner.estate < estate), 1)
  (from, to) = (line[after - 1], line[after])
  from.award + (to.award - from.award) * (estate - from.estate) / (to.estate - from.estate)
}

test "a line passes through the award at every estate" (rule: Rule, amounts: Claims, seed: u32) {
  estate = Int(seed) % (amounts.sum() + 1)
  division = divide(rule, amounts, estate)
  for who in 0..amounts.size {
    drawn = height_at(corners(rule, amounts, who), F64(estate))
    expect (drawn - division.award(who).to_float()).abs() < 0.000_001
  }
}

expect spread([50.0, 0.0, 90.0], 10.0, 100.0) == [50.0, 0.0, 90.0]
expect spread([0.0, 0.0, 100.0, 99.0], 10.0, 100.0) == [0.0, 10.0, 100.0, 90.0]
