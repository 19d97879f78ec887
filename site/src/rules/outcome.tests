import ./samples { bus, sample_round, scooter }

fn outcome_at(call: Int) -> Outcome { outcome_of(Crossing(sample_round(), call)) }

expect outcome_of(none) == :no_call
expect outcome_at(3000) == :late(bus, 510)
expect outcome_at(6099) == :early(bus, 1)
expect outcome_at(6100) == :clean(6100, Span { from: 6100, to: 8921 })
expect outcome_at(8921) == :late(scooter, 1)
