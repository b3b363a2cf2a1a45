import ./samples { range, size }
import ./summaries { mistake_of }

// Changes the sample job, and says what's then wrong with it.
fn mistake_in(change: fn(edit Job)) -> Text {
  var job = samples.shaft()
  change(edit job)
  mistake_of(job)
}

expect mistake_in(_ => {}) == "none"

test "operations have to be in an order that can be run" {
  expect mistake_in(job => job.operations[1].number = each(5, 10)).ends_with(": out_of_order")
  expect mistake_in(job => job.operations[4].kind = :soft) == "operation 50: soft_after_hardening"
}

test "a dimension has to be one that the operations finish" {
  expect mistake_in(job => job.dimensions[1].name = "journal") == "dimension journal: repeated_name"
  expect mistake_in(job => job.dimensions[1].cuts = []) == "dimension bore: no_cuts"
  expect mistake_in(job => job.dimensions[1].cuts[0].leaves = 1) == "dimension bore: unfinished"
  expect mistake_in(job => job.dimensions[1].revised = size(1, 0, -2))
    == "dimension bore: negative_size"
  expect mistake_in(job => job.dimensions[1].cuts[0].operation = 35)
    == "dimension bore, operation 35: unknown_operation"
  expect mistake_in(job => job.dimensions[1].cuts[0].operation = each(40, 60))
    .ends_with(": not_a_cut")
  expect mistake_in(job => job.dimensions[0].cuts[1].operation = 20)
    == "dimension journal, operation 20: out_of_order"
}

test "having no cuts is the first mistake that a dimension is refused for" {
  expect mistake_in(job => job.dimensions[2] = Dimension {
    ..job.dimensions[2],
    blank: 1,
    cuts: [],
  }) == "dimension pitch: no_cuts"
}

test "a position has no stock" {
  expect mistake_in(job => job.dimensions[2].blank = 1) == "dimension pitch: stock_on_position"
  expect mistake_in(job => job.dimensions[2].cuts[0].max_removal = 1)
    == "dimension pitch, operation 30: stock_on_position"
}

test "the cuts have to be able to make the old drawing" {
  grinding = "dimension journal, operation 50"
  expect mistake_in(job => job.dimensions[0].cuts[0].leaves = each(0.1, 0.5)) == "none"
  expect mistake_in(job => job.dimensions[0].cuts[0].leaves = 0.0999)
    == "{grinding}: too_little_stock"
  expect mistake_in(job => job.dimensions[0].cuts[0].leaves = 0.5001)
    == "{grinding}: too_much_stock"
  expect mistake_in(job => job.dimensions[0].cuts[1].min_stock = 1) == "{grinding}: limits_reversed"
  expect mistake_in(job => job.dimensions[0].cuts[1].max_removal = none)
    == "{grinding}: no_max_removal"
}

test "a shaft whose blank was left out isn't taken to have endless metal" {
  expect mistake_in(job => job.dimensions[0].blank = 0)
    == "dimension journal, operation 20: too_little_stock"
}

test "a group has a known stage, and its finished sizes are measured within the old tolerance" {
  expect mistake_in(job => job.groups[0].after = 15) == "group 1: unknown_operation"
  expect mistake_in(job => job.groups[3].measured["journal"] = range(39.984, 40)) == "none"
  expect mistake_in(job => job.groups[3].measured["journal"] = range(39.9839, 40))
    == "group 4, measured journal: measured_reject"
  expect mistake_in(job => job.groups[3].measured["neck"] = range(40, 40))
    == "group 4, measured neck: unknown_dimension"
}

test "a size can be measured once it has had its first cut" {
  expect mistake_in(job => job.groups[each(1, 2)].measured["journal"] = range(40.2, 40.4)) == "none"
  expect mistake_in(job => job.groups[0].measured["journal"] = range(45, 45))
    == "group 1, measured journal: measured_uncut"
  expect mistake_in(job => job.groups[0].measured["pitch"] = range(25, 25))
    == "group 1, measured pitch: measured_uncut"
}

test "an unfinished size is a length" {
  expect mistake_in(job => job.groups[1].measured["journal"] = range(0, 1_000_000)) == "none"
  expect mistake_in(job => job.groups[1].measured["journal"] = range(-0.0001, 40.3))
    == "group 2, measured journal: negative_size"
  expect mistake_in(job => job.groups[1].measured["journal"] = range(40.3, 1_000_000.0001))
    == "group 2, measured journal: measured_too_long"
}

test "hardening is on both routes" {
  expect mistake_in(job => job.operations[3].route = each(:added, :dropped))
    == "operation 40: hardening_changed"
}

test "a group can be after a dropped operation, but not an added one" {
  expect mistake_of(samples.dropping(samples.inspect)) == "none"

  var job = samples.with_keyway()
  job.groups[1].after = samples.mill
  expect mistake_of(job) == "group 2: after_added"
}

test "each drawing's route cuts all that's on that drawing" {
  expect mistake_of(samples.dropping(samples.drill)) == "dimension bore: no_new_cut"
  expect mistake_in(job => job.operations[2].route = :added) == "dimension bore: no_old_cut"
}

fn mistake_in_honed(change: fn(edit List<Cut>)) -> Text {
  var job = samples.with_honed_bore(10.1)
  change(edit job.dimensions[1].cuts)
  mistake_of(job)
}

test "the old route has to make the old drawing without the added cuts" {
  expect mistake_in_honed(_ => {}) == "none"
  expect mistake_in_honed(cuts => cuts[0].leaves = 0.1) == "dimension bore: unfinished"
  expect mistake_in_honed(cuts => cuts[0].max_removal = 9.9)
    == "dimension bore, operation 30: too_much_stock"
}

test "an added cut has to make sense by itself" {
  honing = "dimension bore, operation 55"
  expect mistake_in_honed(cuts => cuts[1].max_removal = none) == "{honing}: no_max_removal"
  expect mistake_in_honed(cuts => cuts[1].min_stock = 1) == "{honing}: limits_reversed"
  expect mistake_in_honed(cuts => cuts.push(cuts[1])) == "{honing}: out_of_order"
  expect mistake_in_honed(cuts => cuts[1].leaves = 0.1) == "dimension bore: unfinished"
}

test "a mistake in the old route's plan is reported before one that involves an added cut" {
  unlimited = Cut { operation: samples.hone }
  honing = Cut { ..unlimited, max_removal: 0.2 }
  drilling = Cut { operation: samples.drill }
  expect mistake_in_honed(cuts => cuts = [
    each(unlimited, honing),
    Cut { ..drilling, max_removal: 1 },
  ]) == "dimension bore, operation 30: too_much_stock"
  expect mistake_in_honed(cuts => cuts = [unlimited, drilling])
    == "dimension bore, operation 55: no_max_removal"
  expect mistake_in_honed(cuts => cuts = [honing, drilling])
    == "dimension bore, operation 30: out_of_order"
}
