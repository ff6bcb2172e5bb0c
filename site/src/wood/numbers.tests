// A sawn log keeps only its roll and its plan, and is grown again from its number each time that
// it's shown. So if a number ever gave another log, every receipt that's been saved would change.
//
// These fingerprints were taken from the logs as they were first released. If a test here fails,
// don't take them again: keep the old logs for the old numbers.
import splitmix
import /site/src/rules/yard { last_number }
import ./grain { Grain }
import ./pictures { slice_picture }
import ./species { species_of }
import ./tree { Tree }

pub data Fingerprint { value: u64 = 0 }

pub fn Fingerprint.add(edit self, numbers: [Int]) {
  for number in numbers {
    @value = splitmix.mix((@value +% splitmix.increment) ^ u64.wrap(number))
  }
}

// Everything about a log that the rules can see. Between them, the logs take every roll.
fn Fingerprint.add_log(edit self, number: Int) {
  trunk = Tree(number).rolled(number % 360)
  for direction in trunk.bark.directions { @add([direction.x, direction.y]) }
  for slice in trunk.bark.slices { @add(slice.reaches) }
  for knot in trunk.knots {
    @add([knot.balls.size, if knot.is_dead { 1 } else { 0 }])
    for ball in knot.balls { @add([ball.x, ball.y, ball.z, ball.radius]) }
  }
}

// There's one for logs 1 to 999, one for 1000 to 1999, and so on.
const fingerprints: List<Text> = [
  "c0ebb5c3a6dd8f73",
  "6417c3ae5c3fb226",
  "15023f6a938b1692",
  "8f7e347a6014604c",
  "27ad400c57f3ea06",
  "79baa6964c3143d2",
  "a81513d44d96f4bb",
  "57138e7bb5f65804",
  "67a1f1267e4ca4b7",
  "2740864fafc172cd",
]

test "each of the 9999 numbers gives the bark and knots that it always has" {
  set_time_limit(120s)
  thousand = each(0..=last_number / 1000)
  var fingerprint = Fingerprint {}
  for number in max(1, 1000 * thousand)..=1000 * thousand + 999 { fingerprint.add_log(number) }
  expect fingerprint.value.hex(16) == fingerprints[thousand]
}

// A change to how wood is colored will change these too, and only then may they be taken again.
test "a log of each species has the grain that it always has" {
  (number, species, expected) = each(
    (1, "Larch", "35abd4163fa7be95"),
    (257, "Walnut", "ad805017d666e0dc"),
    (4098, "Oak", "4f0c443285b449cf"),
    (9999, "Cherry", "8fe0bbc22be59a73"),
    (8765, "Pine", "72f42d5f510a7ca7"),
  )

  var fingerprint = Fingerprint {}
  grain = Grain(Tree(number))
  for z in [0.5, 120.5, 260.5, 399.5] {
    fingerprint.add(slice_picture(grain, z, 100).bytes.map(byte => Int(byte)))
  }

  expect (species_of(number).label, fingerprint.value.hex(16)) == (species, expected)
}
