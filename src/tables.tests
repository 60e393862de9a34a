import random

const first = Address { writer: 0, virtual_page: 0 }
const alias = Address { writer: 0, virtual_page: 1 }
const neighbor = Address { writer: 0, virtual_page: 2 }
const other_writer = Address { writer: 1, virtual_page: 0 }

// `neighbor` leads to page 1, and the other addresses to page 0.
fn sample(protected_count: Size) -> Tables {
  var rng = random.new(1)
  Tables.new(Layout.new(2, [[0, 0, 1], [0]], edit rng), protected_count)
}

test "the first pages start out protected in both stages, and the rest writable" {
  tables = sample(protected_count: 1)
  expect tables.writable_addresses == [[false, false, true], [false]]
  expect tables.writable_pages == [false, true]
}

test "a page that's protected in both stages traps once, at any of its addresses" {
  var tables = sample(protected_count: 0)
  tables.protect_stage_1(0)
  tables.protect_stage_2(0)

  address = each(first, alias, other_writer)
  expect tables.walk(neighbor) == :cached
  expect tables.walk(address) == :trapped
  expect tables.walk(address) == :cached
}

test "after a trap, the page's other addresses are refilled without one" {
  var tables = sample(protected_count: 0)
  tables.protect_stage_1(0)
  tables.protect_stage_2(0)

  expect tables.walk(first) == :trapped
  expect tables.walk(alias) == :refilled
  expect tables.walk(other_writer) == :refilled
}

test "protecting only stage 1 doesn't make a write trap" {
  var tables = sample(protected_count: 0)
  tables.protect_stage_1(0)
  expect tables.walk(first) == :refilled
}

test "protecting only stage 2 doesn't make a write trap" {
  var tables = sample(protected_count: 0)
  tables.protect_stage_2(0)
  expect tables.walk(first) == :cached
}
