import json
import ./board { Board }

test "a log can be set up again and again until it's sawn, and never after" {
  var yard = Yard(), plan = Plan()
  expect not yard.saw(1, Setup {}) and not yard.job(1).is_sawn
  plan.add(Board { left: 0, top: 0, width: 20, height: 4 })
  yard.set_up(1, Setup { roll: 30, plan })
  expect not yard.saw(1, Setup { roll: 31, plan }) and not yard.job(1).is_sawn
  expect yard.saw(1, Setup { roll: 30, plan })
  expect not yard.saw(1, Setup { roll: 30, plan })
  yard.set_up(1, Setup {})
  yard.set_up(2, Setup { roll: 5 })
  expect yard.job(1)
    == Job { setup: Setup { roll: 30, plan }, is_sawn: true, is_sawn_to_order: true }
  expect yard.job(2) == Job { setup: Setup { roll: 5 } }
  expect yard.next_unsawn(1) == 2 and yard.next_unsawn(last_number) == 2
  expect json.try_decode<Yard>(json.encode(yard)) == yard
}

test "a log that the first release sawed never gains orders, and one that it left unsawn does" {
  chalked = `"setup":{"roll":0,"plan":{"boards":[{"left":0,"top":0,"width":20,"height":4}]}}`
  text = "\{\"jobs\":[[1,\{{chalked},\"is_sawn\":true}],[2,\{{chalked},\"is_sawn\":false}]]}"
  var yard = read_yard(text) else panic("the first release wrote this")
  expect [1, 2].map(number => yard.job(number).has_orders()) == [false, true]
  setup = yard.job(1).setup
  expect not yard.saw(1, setup) and yard.saw(2, setup)
  reread = read_yard(json.encode(yard)) else panic("a yard reads back")
  expect [1, 2].map(number => reread.job(number).has_orders()) == [false, true]
}
