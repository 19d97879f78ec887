// The errors are in meters.
fn finding_for(small: [Int], large: [Int]) -> Finding {
  finding(judgments(:small, small) + judgments(:large, large))
}

fn judgments(build: Build, errors: [Int]) -> List<Judgment> {
  errors.map(error => Judgment { build, time_hidden: 2000, error: error * 1000 })
}

const scattered = [3, -3, 0, 2, -2]

expect finding([]) == :too_few
expect finding_for([9, 9, 9, 9], scattered) == :too_few
expect finding_for([9, 9, 9, 9, 9], [0, 0, 0, 0]) == :too_few
expect finding_for([2, 2, 2, 2, 2, 2, 0, -2], scattered) == :small_farther
expect finding_for([2, 2, 2, 2, 2, 0, -2], scattered) == :no_pattern
expect finding_for([5, 5, 5, 5, 5], [4, 4, 4, 4, 0]) == :all_farther
expect finding_for([-5, -5, -5, -5, 5], scattered) == :small_nearer

test "neither one wild guess nor a run of fair hits makes a pattern" {
  expect finding_for([40, 0, 0, 0, 0], scattered) == :no_pattern
  expect finding_for([1, 1, 1, 1, 1], scattered) == :no_pattern
}

test "small vehicles aren't singled out if most large ones were put too far away as well" {
  expect finding_for([2, 2, 2, 2, 0], [20, 20, 20, 20, 20, 0, 0]) == :all_farther
}
