import ./samples { bargain, bicycle, other_bicycle }

fn binds_bicycle(evidence: [Token]) -> Bool { binds(bicycle(), token => evidence.has(token)) }

test "both signatures bind, and so does the arbiter's completion" {
  expect binds_bicycle([:signature(:initiator, bicycle()), :signature(:responder, bicycle())])
  expect binds_bicycle([:completion(bicycle())])
}

test "both promises and one signature don't bind" {
  expect not binds_bicycle([
    :promise(:initiator, bicycle()),
    :promise(:responder, bicycle()),
    :signature(each(Side.all), bicycle()),
  ])
}

test "tokens of another text or another exchange don't count" {
  other = each(bargain(), other_bicycle())
  expect not binds_bicycle([:signature(:initiator, bicycle()), :signature(:responder, other)])
  expect not binds_bicycle([:signature(:initiator, other), :signature(:responder, bicycle())])
  expect not binds_bicycle([:completion(other)])
}

test "a cancellation doesn't void a contract that both have signed" {
  expect binds_bicycle([
    :cancellation(1),
    :signature(:initiator, bicycle()),
    :signature(:responder, bicycle()),
  ])
}
