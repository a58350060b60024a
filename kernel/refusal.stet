// Why the kernel said no. A call that's refused changes nothing.
pub table Refusal | reason: Str {
  overcommitted   | "the guaranteed minimums wouldn't fit in the machine"
  no_such_unit    | "there's no slot or page with that number"
  not_free        | "it isn't free"
  not_owner       | "the application doesn't own it"
  none_to_spare   | "none is free, and nobody has one to spare"
  not_running     | "the application doesn't have the processor"
  turn_is_over    | "no ticks are left to donate"
  own_turn        | "an application can't donate to itself"
  no_promise      | "the application hasn't been promised one"
  already_asked   | "the new minimum would cover a unit that it has already been asked for"
}

Refusal is Shown {
  fn text(self) -> Text { @reason }
}
