import ./samples

test "parts are hard from the hardening step on" {
  expect latest_hardening(samples.operations, samples.drill) is none
  expect latest_hardening(samples.operations, each(samples.harden, samples.inspect))
    == samples.harden
}
