// The question that every command starts from: which runs are acceptable, in this collection?
import big { Integer }
import ./choices { Layer }
import ./collection { Collection, Grade, Usable }
import ./counting

pub data Survey {
  collection: Collection,
  layers: List<Layer>,
  lowest_grade: Grade,
  usable: Usable,  // the books that are graded well enough
  max_switches: Int,
}

pub fn Survey.new(take collection: Collection, lowest_grade: Grade, max_switches: Int) -> Survey {
  layers = choices.lay_out(collection)
  usable = collection.graded_at_least(lowest_grade)
  Survey { collection, layers, lowest_grade, usable, max_switches }
}

// How many acceptable runs can be made from the `usable` books.
pub fn Survey.count(self, usable: Usable) -> Integer {
  counting.total(counting.count_runs(@layers, usable, @max_switches))
}
