import random
import ./collection { Grade }
import ./model

const rows = """
  A1,Ash,1-5,,,good
  A2,Ash,1-2,,,good
  B1,Bay,1-4,,2-3,good
  C1,Cove,1;3,,,good
  D1,Dun,1-5,,,poor
  """

fn agreed(copies: Int, only: Str = "") -> Agreement {
  Agreement.new(Survey.new(model.collection_of(rows, "1-7", "6", only), :fair, 1), copies)
}

// Returns the volumes that are short without these holdings.
fn short_without(copies: Int, holdings: [Size], only: Str = "") -> Text {
  agreement = agreed(copies, only)
  gone = holdings.flat_map(id => agreement.survey.collection.holdings[id].books)
  var usable = copy agreement.survey.usable
  for id in gone { usable[id] = false }
  agreement.short_volumes(usable, gone).text()
}

test "a library counts once for a volume, and only with a copy that meets the grade" {
  expect agreed(1).scarce_volumes().text() == "7"
  expect agreed(2).scarce_volumes().text() == "5, 7"
  expect agreed(3).scarce_volumes().text() == "2, 4-5, 7"
}

test "a volume is short if it's left in too few libraries" {
  expect short_without(1, [0]) == "5"
  expect short_without(2, [2]) == "2, 4"
  expect short_without(2, [2, 3]) == "1-4"
}

test "a volume isn't short if it's left in as many libraries as today" {
  expect short_without(9, [1, 4]) == ""
  expect short_without(9, [0]) == "3-5"
}

test "only a wanted volume can be short, or in too few libraries today" {
  expect agreed(3, only: "3-6").scarce_volumes().text() == "4-5"
  expect short_without(2, [2, 3], only: "3-6") == "3-4"
  expect short_without(2, [2], only: "3") == ""  // It's bound with volume 2.
}

type Copies = Int where 1 <= it <= 4

test "the short and the scarce volumes are the model's" (seed: u64, copies: Copies) {
  world = model.random_world(seed, each(model.Scope.all))
  agreement = Agreement.new(Survey.new(world.collection, Grade.all[world.lowest_grade], 0), copies)
  var rng = random.new(seed), usable = world.usable(), gone = List<BookId>()
  for id in 0..usable.size {
    if rng.below(3) > 0 { continue }
    gone.push(id)
    usable[id] = false
  }

  short = world.short_without(gone.map(id => Int(id)), copies)
  expect agreement.short_volumes(usable, gone).text() == model.ranges(short)
  expect agreement.is_any_short(usable, gone) == not short.is_empty()
  expect agreement.scarce_volumes().text() == model.ranges(world.scarce(copies))
}
