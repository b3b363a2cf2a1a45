import ./samples

test "parts are hard from the hardening step on" {
  expect not is_hardened(samples.operations(), samples.drill)
  expect is_hardened(samples.operations(), each(samples.harden, samples.inspect))
}
