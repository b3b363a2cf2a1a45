import ./samples { range, size }

// Changes the sample job, and says what's then wrong with it.
fn mistake_in(change: fn(edit Job)) -> Text {
  var job = samples.shaft()
  change(edit job)
  job.check() catch e { return "{e.place}: {e.mistake.name}" }
  "none"
}

expect mistake_in(_ => {}) == "none"

test "operations have to be in an order that can be run" {
  expect mistake_in(job => job.operations[1].number = each(5, 10)).ends_with(": out_of_order")
  expect mistake_in(job => job.operations[4].kind = :soft) == "operation 50: soft_after_hardening"
}

test "a dimension has to be one that the operations finish" {
  expect mistake_in(job => job.dimensions[1].name = "journal") == "dimension journal: repeated_name"
  expect mistake_in(job => job.dimensions[1].cuts = []) == "dimension bore: no_cuts"
  expect mistake_in(job => job.dimensions[1].cuts[0].leaves = 1) == "dimension bore: unfinished"
  expect mistake_in(job => job.dimensions[1].revised = size(1, 0, -2))
    == "dimension bore: negative_size"
  expect mistake_in(job => job.dimensions[1].cuts[0].operation = 35)
    == "dimension bore, operation 35: unknown_operation"
  expect mistake_in(job => job.dimensions[1].cuts[0].operation = each(40, 60))
    .ends_with(": not_a_cut")
  expect mistake_in(job => job.dimensions[0].cuts[1].operation = 20)
    == "dimension journal, operation 20: out_of_order"
}

test "a position has no stock" {
  expect mistake_in(job => job.dimensions[2].blank = 1) == "dimension pitch: stock_on_position"
  expect mistake_in(job => job.dimensions[2].cuts[0].max_removal = 1)
    == "dimension pitch, operation 30: stock_on_position"
}

test "only a position has a hole, which is an inner dimension" {
  expect mistake_in(job => job.dimensions[2].hole = "neck")
    == "dimension pitch, hole neck: unknown_dimension"
  expect mistake_in(job => job.dimensions[2].hole = "journal")
    == "dimension pitch, hole journal: not_a_hole"
  expect mistake_in(job => job.dimensions[2].hole = "pitch")
    == "dimension pitch, hole pitch: not_a_hole"
  expect mistake_in(job => job.dimensions[0].hole = "bore")
    == "dimension journal, hole bore: not_a_position"
  expect mistake_in(job => job.dimensions[1].hole = "bore")
    == "dimension bore, hole bore: not_a_position"
}

test "several positions may name one hole, before or after it" {
  var job = samples.shaft()
  job.dimensions[2].hole = "bore"
  job.dimensions.insert(0, Dimension { ..job.dimensions[2], name: "height" })
  job.check()
}

test "the cuts have to be able to make the old drawing" {
  grinding = "dimension journal, operation 50"
  expect mistake_in(job => job.dimensions[0].cuts[0].leaves = each(0.1, 0.5)) == "none"
  expect mistake_in(job => job.dimensions[0].cuts[0].leaves = 0.0999)
    == "{grinding}: too_little_stock"
  expect mistake_in(job => job.dimensions[0].cuts[0].leaves = 0.5001)
    == "{grinding}: too_much_stock"
  expect mistake_in(job => job.dimensions[0].cuts[1].min_stock = 1) == "{grinding}: limits_reversed"
  expect mistake_in(job => job.dimensions[0].cuts[1].max_removal = none)
    == "{grinding}: no_max_removal"
}

test "a shaft whose blank was left out isn't taken to have endless metal" {
  expect mistake_in(job => job.dimensions[0].blank = 0)
    == "dimension journal, operation 20: too_little_stock"
}

test "a group has a known stage, and measurements of good, finished sizes" {
  expect mistake_in(job => job.groups[0].after = 15) == "group 1: unknown_operation"
  expect mistake_in(job => job.groups[3].measured["journal"] = range(39.984, 40)) == "none"
  expect mistake_in(job => job.groups[3].measured["journal"] = range(39.9839, 40))
    == "group 4, measured journal: measured_reject"
  expect mistake_in(job => job.groups[2].measured["journal"] = range(40, 40))
    == "group 3, measured journal: measured_early"
  expect mistake_in(job => job.groups[3].measured["neck"] = range(40, 40))
    == "group 4, measured neck: unknown_dimension"
}

test "an added hole's cuts have to be able to make the new drawing" {
  grinding = Cut { operation: 50, min_stock: 0.1, max_removal: 0.3 }
  expect mistake_in_added([Cut { operation: 30, leaves: each(0.1, 0.3) }, grinding]) == "none"
  expect mistake_in_added([Cut { operation: 30 }, grinding])
    == "dimension bore, operation 50: too_little_stock"
  expect mistake_in_added([Cut { operation: 30, leaves: 0.3001 }, grinding])
    == "dimension bore, operation 50: too_much_stock"
  expect mistake_in_added([Cut { operation: 30, max_removal: 10 }]) == "none"
  expect mistake_in_added([Cut { operation: 30, max_removal: 9.9999 }])
    == "dimension bore, operation 30: too_much_stock"
}

fn mistake_in_added(cuts: [Cut]) -> Text {
  mistake_in(job => {
    job.dimensions[1].before = size(0, 0, 0)
    job.dimensions[1].cuts = cuts
  })
}
