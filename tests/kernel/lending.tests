// Admission, and borrowing and giving back while units are free.

import lender { Config, Guarantee, Kernel }
import ./helpers { events }

test "a unit has one owner at a time, who alone can give it back" {
  resource = each(lender.Resource.all)
  var kernel = Kernel.new(Config { slots: 4, pages: 4 })
  (ann, bob) = (kernel.admit(), kernel.admit())
  kernel.borrow(ann, resource, 2)
  expect kernel.owns(ann, resource, 2) and not kernel.owns(bob, resource, 2)
  expect kernel.borrow(bob, resource, 2) fails :not_free
  expect kernel.give_back(bob, resource, 2) fails :not_owner

  kernel.give_back(ann, resource, 2)
  expect kernel.give_back(ann, resource, 2) fails :not_owner
  kernel.borrow(bob, resource, 2)
  expect kernel.held(ann, resource) == 0 and kernel.held(bob, resource) == 1
  expect kernel.free(resource) == 3
  expect events(edit kernel)
    == [(ann, :lent(resource, 2)), (ann, :gave_back(resource, 2)), (bob, :lent(resource, 2))]

  expect kernel.take_trace().is_empty()
}

test "slots and pages are numbered apart" {
  var kernel = Kernel.new(Config { slots: 1, pages: 1 })
  ann = kernel.admit()
  expect kernel.borrow_any(ann, :page) == :lent(0)
  expect kernel.borrow_any(ann, :page) fails :none_to_spare
  expect kernel.owner(:slot, 0) is none
}

test "nobody owns a unit past the end" {
  unit: u32 = each(4, 5, 0xffff_ffff)
  var kernel = Kernel.new(Config { slots: 4, pages: 4 })
  ann = kernel.admit()
  expect not kernel.owns(ann, :page, unit)
  expect kernel.borrow(ann, :page, unit) fails :no_such_unit
  expect kernel.give_back(ann, :page, unit) fails :not_owner
}

test "the guarantees have to fit together, and one that's refused reserves nothing" {
  var kernel = Kernel.new(Config { slots: 2, pages: 4 })
  ann = kernel.admit(Guarantee { slots: 1, pages: 3 })
  expect kernel.minimum(ann, :slot) == 1 and kernel.minimum(ann, :page) == 3
  expect kernel.admit(Guarantee { slots: 1, pages: 2 }) fails :overcommitted
  expect kernel.admit(Guarantee { slots: 2, pages: 1 }) fails :overcommitted
  expect Int(kernel.admit(Guarantee { slots: 1, pages: 1 })) == 1
}

// A check that searched the units or the applications would take billions of steps here, which is
// far beyond a test's limit. test/constant_time.sh is exact, but needs valgrind.
test "every unit of a large machine can be checked without a search" {
  resource = each(lender.Resource.all)
  size = 100_000
  var kernel = Kernel.new(Config { slots: size, pages: size })
  apps = List.filled_by(size / 2, _ => kernel.admit())

  // The first application has half of the units, and every application has one of the rest.
  owners = List.filled(size / 2, apps[0]) + apps
  for unit, app in owners { kernel.borrow(app, resource, u32(unit)) }
  for unit, app in owners {
    expect kernel.owns(app, resource, u32(unit)) and kernel.owner(resource, u32(unit)) == app
    expect kernel.owns(apps[1], resource, u32(unit)) == (app == apps[1])
  }
}

test "a kernel knows whom it has admitted" {
  var kernel = Kernel.new(Config { slots: 1, pages: 0 })
  expect kernel.app_count() == 0 and not kernel.has_admitted(lender.App(0))
  ann = kernel.admit()
  expect kernel.admit(Guarantee { pages: 1 }) fails :overcommitted
  expect kernel.app_count() == 1 and kernel.has_admitted(ann)
  expect not kernel.has_admitted(lender.App(1))
}
