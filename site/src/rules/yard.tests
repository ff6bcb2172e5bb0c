import json
import ./board { Board }

test "a log can be set up again and again until it's sawn, and never after" {
  var yard = Yard(), plan = Plan()
  expect not yard.saw(1, Setup {}) and not yard.job(1).is_sawn
  plan.add(Board { left: 0, top: 0, width: 20, height: 4 })
  yard.set_up(1, Setup { roll: 30, plan })
  expect not yard.saw(1, Setup { roll: 31, plan }) and not yard.job(1).is_sawn
  expect yard.saw(1, Setup { roll: 30, plan })
  expect not yard.saw(1, Setup { roll: 30, plan })
  yard.set_up(1, Setup {})
  yard.set_up(2, Setup { roll: 5 })
  expect yard.job(1) == Job { setup: Setup { roll: 30, plan }, is_sawn: true }
  expect yard.job(2) == Job { setup: Setup { roll: 5 } }
  expect yard.next_unsawn(1) == 2 and yard.next_unsawn(last_number) == 2
  expect json.try_decode<Yard>(json.encode(yard)) == yard
}
