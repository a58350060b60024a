// Reading and writing the number in a page.

import lender { Config, Kernel }
import ./helpers { run_until }

const largest = u64.max_value()

test "a page keeps its number for its owner alone, and holds 0 whenever it's lent" {
  var kernel = Kernel.new(Config { slots: 1, pages: 4, patience: 5 })
  (a, b) = (kernel.admit(), kernel.admit())
  for page in 0..3 { kernel.borrow(a, :page, u32(page)) }
  kernel.borrow(b, :page, 3)
  kernel.write_page(a, 0, 7)
  kernel.write_page(a, 1, largest)
  kernel.write_page(b, 3, 9)
  expect kernel.read_page(b, 0) fails :not_owner
  expect kernel.write_page(b, 0, 1) fails :not_owner
  expect kernel.read_page(a, 4) fails :not_owner
  expect kernel.write_page(a, 4, 1) fails :not_owner

  // The page that B gives back settles its own promise.
  expect kernel.borrow_any(b, :page) == :promised(5)
  kernel.give_back(b, :page, 3)
  expect kernel.read_page(b, 3) == 0

  expect kernel.borrow_any(b, :page) == :promised(5)
  run_until(edit kernel, 4)
  expect kernel.read_page(a, 0) == 7
  run_until(edit kernel, 5)
  expect kernel.read_page(a, 0) fails :not_owner
  expect kernel.read_page(b, 0) == 0 and kernel.read_page(a, 1) == largest
}

test "a page that has been free holds 0, even for its last owner" {
  var kernel = Kernel.new(Config { slots: 1, pages: 1 })
  ann = kernel.admit()
  kernel.borrow(ann, :page, 0)
  kernel.write_page(ann, 0, 7)
  kernel.give_back(ann, :page, 0)
  expect kernel.read_page(ann, 0) fails :not_owner
  expect kernel.write_page(ann, 0, 8) fails :not_owner
  kernel.borrow(ann, :page, 0)
  expect kernel.read_page(ann, 0) == 0
}

test "reads and writes aren't traced, and a slot has nothing to do with the page of its number" {
  var kernel = Kernel.new(Config { slots: 2, pages: 2 })
  ann = kernel.admit()
  kernel.borrow(ann, :page, 0)
  for slot in 0..2 { kernel.borrow(ann, :slot, u32(slot)) }
  _ = kernel.take_trace()
  kernel.write_page(ann, 0, 7)
  expect kernel.read_page(ann, 1) fails :not_owner
  expect kernel.read_page(ann, 0) == 7 and kernel.take_trace().is_empty()
  kernel.give_back(ann, :slot, 0)
  expect kernel.read_page(ann, 0) == 7
}
