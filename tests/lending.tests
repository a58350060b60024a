import lender { Config, Guarantee, Kernel }

test "a unit has one owner at a time, who alone can give it back" {
  resource = each(lender.Resource.all)
  var kernel = Kernel.new(Config { slots: 4, pages: 4 })
  (ann, bob) = (kernel.admit(), kernel.admit())
  kernel.borrow(ann, resource, 2)
  expect kernel.owns(ann, resource, 2) and not kernel.owns(bob, resource, 2)
  expect kernel.borrow(bob, resource, 2) fails :not_free
  expect kernel.give_back(bob, resource, 2) fails :not_owner

  kernel.give_back(ann, resource, 2)
  expect kernel.give_back(ann, resource, 2) fails :not_owner
  kernel.borrow(bob, resource, 2)
  expect kernel.held(ann, resource) == 0 and kernel.held(bob, resource) == 1
  expect kernel.free(resource) == 3
  expect kernel.take_trace().map(entry => (entry.app, entry.event))
    == [(ann, :lent(resource, 2)), (ann, :gave_back(resource, 2)), (bob, :lent(resource, 2))]

  expect kernel.take_trace().is_empty()
}

test "slots and pages are numbered apart" {
  var kernel = Kernel.new(Config { slots: 1, pages: 1 })
  ann = kernel.admit()
  expect kernel.borrow_any(ann, :page) == :lent(0)
  expect kernel.borrow_any(ann, :page) fails :none_to_spare
  expect kernel.owner(:slot, 0) is none
}

test "nobody owns a unit past the end" {
  unit: u32 = each(4, 5, 0xffff_ffff)
  var kernel = Kernel.new(Config { slots: 4, pages: 4 })
  ann = kernel.admit()
  expect not kernel.owns(ann, :page, unit)
  expect kernel.borrow(ann, :page, unit) fails :no_such_unit
  expect kernel.give_back(ann, :page, unit) fails :not_owner
}

test "the guarantees have to fit together, and one that's refused reserves nothing" {
  var kernel = Kernel.new(Config { slots: 2, pages: 4 })
  ann = kernel.admit(Guarantee { slots: 1, pages: 3 })
  expect kernel.minimum(ann, :slot) == 1 and kernel.minimum(ann, :page) == 3
  expect kernel.admit(Guarantee { slots: 1, pages: 2 }) fails :overcommitted
  expect kernel.admit(Guarantee { slots: 2, pages: 1 }) fails :overcommitted
  expect Int(kernel.admit(Guarantee { slots: 1, pages: 1 })) == 1
}
