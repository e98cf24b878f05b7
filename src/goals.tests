import ./testing/samples

test "the quick tests rule out a level where a job is over its limit" {
  (traffic, is_safe) = each((1.0, true), (2.2, false))
  expect Goal.be_safe_at(traffic).seems_met(samples.render(1.0)).value == is_safe
  expect could_be_safe(samples.render(1.0), traffic) == is_safe
}
