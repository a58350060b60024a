// Draws machines and scripts for the random tests.

import lender { Config, Guarantee, Resource, Timing }
import random
import lender/scripted { Policy, Purpose, Reaction, Script, Step }

const names: List<Text> = ["ann", "bob", "cy", "di"]

// The only blocks that random scripts use.
pub const blocks: List<u32> = [0, 1, 2, 3, 1000, u32.max_value()]

pub fn between(edit rng: random.Rng, low: Int, high: Int) -> u32 {
  u32(low + rng.below(high - low + 1))
}

pub fn any_reaction(edit rng: random.Rng) -> Reaction {
  match rng.below(3) {
    0 => :at_once
    1 => :after(between(edit rng, 0, 8))
    else => :ignore
  }
}

fn any_step(edit rng: random.Rng, number: Int) -> Step {
  match rng.below(8) {
    0 => :claim_slot(between(edit rng, 0, 8))
    1 => :donate(names[(number + between(edit rng, 1, 3)) % 4])
    2 => :end_turn
    3 => :work(between(edit rng, 1, 9))
    else => :hold(between(edit rng, 0, 7), Purpose.all[rng.below(2)], Resource.all[rng.below(2)])
  }
}

pub fn any_config(edit rng: random.Rng) -> Config {
  turn = between(edit rng, 2, 6)
  timing = Timing { turn, warning: between(edit rng, 1, turn - 1), grace: between(edit rng, 0, 8) }
  Config { slots: 8, pages: 12, timing, patience: between(edit rng, 1, 40) }
}

// Draws four scripts that don't page, which boot with slots 0 to 3.
pub fn any_scripts(edit rng: random.Rng) -> List<Script> {
  List.filled_by(4, number => Script {
    name: names[number],
    slots: [u32(number)],
    guarantee: Guarantee { slots: between(edit rng, 0, 2), pages: between(edit rng, 0, 3) },
    steps: List.filled_by(between(edit rng, 1, 7), _ => any_step(edit rng, number)),
    save_time: between(edit rng, 1, 3),
    on_warning: any_reaction(edit rng),
    on_request: any_reaction(edit rng),
  })
}

fn any_paging_step(edit rng: random.Rng, number: Int) -> Step {
  match rng.below(16) {
    0..=2 => :read(blocks[rng.below(blocks.size)])
    3..=9 => :update(blocks[rng.below(blocks.size)])
    10 => :flush
    11..=12 => :hold(between(edit rng, 0, 4), Purpose.all[rng.below(2)], :page)
    else => any_step(edit rng, number)
  }
}

// Draws four scripts that page, and a machine with so few pages that they have to share them.
pub fn any_pagers(edit rng: random.Rng) -> (Config, List<Script>) {
  var scripts = any_scripts(edit rng)
  for number in 0..4 {
    edit script = scripts[number]
    script.guarantee = Guarantee { slots: 1, pages: between(edit rng, 0, 1) }
    script.steps = List.filled_by(between(edit rng, 3, 14), _ => any_paging_step(edit rng, number))
    script.steps[0] = :hold(between(edit rng, 1, 5), Purpose.all[rng.below(2)], :page)
    script.disk_time = between(edit rng, 1, 4)
    script.policy = Policy.all[rng.below(3)]
  }

  (Config { ..any_config(edit rng), slots: 5, pages: between(edit rng, 4, 8) }, scripts)
}
