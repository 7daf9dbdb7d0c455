// The rests that a form offers a team for one stop.
import ./race { Bib, Rest, Rules, Taken }
import ./rests { required_rest, rule_on }
import ./stop { Stop }

pub data RestOffer { required: Rest?, rests: List<Rest> }

// A team is offered the rests that it still owes, but never a shorter one than is required of it.
pub fn rest_offer(rules: Rules, taken: Taken) -> RestOffer {
  required = required_rest(rules, taken)
  rests: List<Rest> = if required == :long { [:long] } else { [:short, :long] }
  RestOffer { required, rests: rests.filter(rest => not taken.has(rest)) }
}

pub fn RestOffer.has_choice(self) -> Bool { @required is none or @rests.size > 1 }

// A tick for an earlier rest changes the offer, and so can hide a rest that was declared before it.
pub fn RestOffer.unless_hidden(self, declared: Rest?) -> Rest? {
  if declared is some(rest) and @rests.has(rest) { rest } else { none }
}

pub fn RestOffer.shown(self, declared: Rest?) -> Rest? { @unless_hidden(declared) else @required }

// A form shows the rest that the stop is held for, and hides a declared one just if it isn't that.
pub proof fn the_offer_agrees_with_the_ruling(rules: Rules, bib: Bib, taken: Taken, stop: Stop) {
  require not stop.has_scratched

  spec offer = rest_offer(rules, taken)
  spec held_for = rule_on(rules, bib, taken, stop).rest
  claim offer.shown(stop.declared) == held_for
  claim offer.unless_hidden(stop.declared)
    == if stop.declared == held_for { held_for } else { none }
}
