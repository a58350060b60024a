// The time vector: warnings, overstays, debts and donations.

import lender { App, Config, Kernel, Timing }

const ann = App(0)
const bob = App(1)

// Boots a kernel whose vector is spelled with a for Ann, b for Bob and . for a free slot.
fn kernel_with(vector: Str, timing: Timing) -> Kernel {
  require vector.size >= 1, vector.bytes.all(letter => letter is 'a' | 'b' | '.')

  var kernel = Kernel.new(Config { slots: vector.size, pages: 0, timing })
  _ = (kernel.admit(), kernel.admit())
  for slot, letter in vector.bytes {
    if letter != '.' { kernel.borrow(App(u32(letter - 'a')), :slot, u32(slot)) }
  }

  _ = kernel.take_trace()
  kernel
}

// Spells out who has each tick, with a capital when it's warned and ! when it overstays. Those who
// aren't `stubborn` end their turns on the first warning.
fn run(edit kernel: Kernel, ticks: Int, stubborn: [App] = []) -> Text {
  var spelled = ""
  for _ in 0..ticks {
    match kernel.tick() {
      :idle => spelled.add(".")
      :running(app) => spelled.add(if app == ann { "a" } else { "b" })
      :overstaying(_) => spelled.add("!")
      :warned(app) => {
        spelled.add(if app == ann { "A" } else { "B" })
        if not stubborn.has(app) { kernel.end_turn(app) }
      }
    }
  }

  spelled
}

test "the vector repeats, and free slots and the ends of turns are idle" {
  var kernel = kernel_with("a.b", Timing { turn: 4, warning: 2 })
  expect run(edit kernel, 24) == "aaA.....bbB.".repeat(2)
  expect kernel.now() == 24 and kernel.usage(ann).ran == 6 and kernel.usage(ann).passed_up == 2
}

test "an overstay comes out of the next turn, and the neighbor loses nothing" {
  var kernel = kernel_with("ab", Timing { turn: 4, warning: 1, grace: 3 })
  expect run(edit kernel, 7, stubborn: [ann]) == "aaaA!!!"
  expect kernel.usage(ann).debt() == 3
  expect run(edit kernel, 9) == "bbbB" + "A" + "bbbB"
  expect kernel.usage(ann).debt() == 0 and kernel.usage(ann).deducted == 3
  expect kernel.take_trace().filter(entry => entry.app == ann).map(entry => (entry.at, entry.event))
    == [
      (1, :turn_began(0)),
      (4, :warned),
      (8, :overstayed(3)),
      (8, :evicted),
      (12, :turn_began(0)),
      (12, :deducted(3)),
      (12, :warned),
      (12, :yielded),
    ]
}

test "an application that leaves during the grace owes only what it used" {
  var kernel = kernel_with("ab", Timing { turn: 3, warning: 1, grace: 5 })
  expect run(edit kernel, 4, stubborn: [ann]) == "aaA!"
  kernel.end_turn(ann)
  expect run(edit kernel, 11) == "bbB" + "aA" + "bbB" + "aaA"
}

test "a debt that's longer than a turn swallows several" {
  var kernel = kernel_with("ab", Timing { turn: 2, warning: 1, grace: 5 })
  expect run(edit kernel, 7, stubborn: [ann]) == "aA!!!!!"
  expect run(edit kernel, 11) == "bB" + "bB" + "bB" + "A" + "bB" + "aA"
}

test "a lone debtor doesn't stop the clock" {
  var kernel = kernel_with("a", Timing { turn: 1, warning: 1, grace: 3 })
  expect run(edit kernel, 8, stubborn: [ann]) == "A!!!A!!!"
}

test "with no grace, nobody overstays" {
  var kernel = kernel_with("ab", Timing { turn: 2, warning: 1, grace: 0 })
  expect run(edit kernel, 8, stubborn: [ann, bob]) == "aAbBaAbB"
}

test "giving a slot back neither cuts its turn short nor clears a debt" {
  var kernel = kernel_with("a.", Timing { turn: 3, warning: 1, grace: 1 })
  expect run(edit kernel, 1) == "a"
  kernel.give_back(ann, :slot, 0)
  expect run(edit kernel, 9, stubborn: [ann]) == "aA!......"
  kernel.borrow(ann, :slot, 1)
  expect run(edit kernel, 2) == "aA"
}

test "only the running application can end its turn" {
  var kernel = kernel_with("ab", Timing {})
  expect kernel.end_turn(ann) fails :not_running
  _ = kernel.tick()
  expect kernel.end_turn(bob) fails :not_running
  kernel.end_turn(ann)
  expect kernel.end_turn(ann) fails :not_running
}

test "the recipient of a donation pays for its own overstay, from the next donation" {
  var kernel = kernel_with("a", Timing { turn: 5, warning: 1, grace: 2 })
  expect run(edit kernel, 1) == "a"
  kernel.donate(ann, bob)
  expect run(edit kernel, 7, stubborn: [bob]) == "bbbB!!" + "a"
  expect kernel.usage(ann).debt() == 0 and kernel.usage(bob).debt() == 2

  _ = kernel.take_trace()
  kernel.donate(ann, bob)
  expect kernel.take_trace().map(entry => entry.event) == [:donated(bob, 4), :deducted(2)]
  expect run(edit kernel, 7) == "bB" + "aaaaA"
}

test "a donation that's smaller than the debt only pays part of it" {
  var kernel = kernel_with("ba", Timing { turn: 2, warning: 1, grace: 3 })
  expect run(edit kernel, 6, stubborn: [bob]) == "bB!!!a"
  kernel.donate(ann, bob)
  expect kernel.usage(bob).debt() == 2
  expect run(edit kernel, 4) == "aAbB"
}

test "a turn can be donated back, and it ends when it would have" {
  var kernel = kernel_with("a.", Timing { turn: 4, warning: 1 })
  expect run(edit kernel, 1) == "a"
  kernel.donate(ann, bob)
  expect run(edit kernel, 1) == "b"
  kernel.donate(bob, ann)
  expect run(edit kernel, 7) == "aA....a"
}

test "a donation needs the processor, somebody else and a tick to give" {
  var kernel = kernel_with("ab", Timing { turn: 2, warning: 1 })
  expect run(edit kernel, 1) == "a"
  expect kernel.donate(bob, ann) fails :not_running
  expect kernel.donate(ann, ann) fails :own_turn
  for spelled in ["A", "!"] {
    expect run(edit kernel, 1, stubborn: [ann]) == spelled
    expect kernel.donate(ann, bob) fails :turn_is_over
  }
}

// Each donation adds the rest of the turn to both totals, though no time passes.
test "the longest turn can be passed back and forth until the totals outgrow a Size" {
  set_time_limit(120s)
  var kernel = kernel_with("a", Timing { turn: 0xffff_ffff })
  expect run(edit kernel, 1) == "a"
  rounds = (1 << 24) + 1
  for round in 0..rounds {
    kernel.donate(ann, bob)
    kernel.donate(bob, ann)
    if round % 1024 == 0 { _ = kernel.take_trace() }
  }

  expect kernel.usage(bob).given == rounds * 0xffff_fffe and kernel.usage(bob).given > 1 << 56
  expect kernel.usage(bob).passed_up == kernel.usage(bob).given
  expect run(edit kernel, 1) == "a"
}
