// What it means to count the runs: try every book for every wanted volume, and count the choices
// that make a run. The program's answers are proved against this, and none of it runs.
//
// `chosen` lists the books that supply the wanted volumes in order, so a bound book appears once
// for each of its wanted volumes.
import ./collection { Collection }

// Each book is usable and has its volume, and no two of the books have a wanted volume in common.
// Once there's a book for every volume, that leaves no way to split a bound one.
pub spec fn starts_a_run(chosen: [Int], collection: Collection, usable: [Bool]) -> Bool {
  wanted = collection.wanted.in_order()
  chosen.size <= wanted.size
    and (every at, id in chosen {
      0 <= id < usable.size and usable[id] and collection.supplies(id, wanted[at])
    })
    and every id in chosen {
      every other in chosen { id == other or not collection.overlap(id, other) }
    }
}

pub spec fn is_a_run(chosen: [Int], collection: Collection, usable: [Bool]) -> Bool {
  chosen.size == collection.wanted.in_order().size and starts_a_run(chosen, collection, usable)
}

pub spec fn library_of(id: Int, collection: Collection) -> Int {
  if collection.books.get(id) is some(book) { book.library } else { -1 }
}

pub spec fn switches(chosen: [Int], collection: Collection) -> Int {
  claim 0 <= result <= max(chosen.size - 1, 0)

  last = chosen.size - 1
  if last < 1 { return 0 }
  switches(chosen[..last], collection)
    + Int(library_of(chosen[last - 1], collection) != library_of(chosen[last], collection))
}

// How many runs begin with `chosen`, and have at most `limit` switches.
pub spec fn extending(chosen: [Int], collection: Collection, usable: [Bool], limit: Int) -> Int {
  trying(collection.wanted.in_order().size - chosen.size, chosen, collection, usable, limit)
}

// Tries every way to choose `count` more books.
pub spec fn trying(
  count: Int,
  chosen: [Int],
  collection: Collection,
  usable: [Bool],
  limit: Int,
) -> Int {
  decreases count

  if count <= 0 {
    return Int(is_a_run(chosen, collection, usable) and switches(chosen, collection) <= limit)
  }

  range_list(0, collection.books.size)
    .sum(id => trying(count - 1, chosen + [id], collection, usable, limit))
}

// How many runs have at most `limit` switches.
pub spec fn within(collection: Collection, usable: [Bool], limit: Int) -> Int {
  claim result >= 0 by {
    is_never_negative(collection.wanted.in_order().size, [], collection, usable, limit)
  }

  extending([], collection, usable, limit)
}

pub proof fn counts_each_run(run: [Int], collection: Collection, usable: [Bool], limit: Int) {
  require is_a_run(run, collection, usable), switches(run, collection) <= limit
  claim within(collection, usable, limit) > 0

  tries_each_run(run, 0, collection, usable, limit)
}

proof fn tries_each_run(run: [Int], done: Int, collection: Collection, usable: [Bool], limit: Int) {
  require is_a_run(run, collection, usable),
    switches(run, collection) <= limit,
    0 <= done <= run.size
  claim trying(run.size - done, run[..done], collection, usable, limit) > 0
  decreases run.size - done

  if done < run.size {
    spec chosen = run[..done]
    spec rest = run.size - done - 1
    tries_each_run(run, done + 1, collection, usable, limit)
    prove every id in 0..collection.books.size {
      trying(rest, chosen + [id], collection, usable, limit) >= 0
    } by {
      is_never_negative(rest, chosen + [id], collection, usable, limit)
    }

    is_at_least_one_term(
      collection.books.size,
      run[done],
      id => trying(rest, chosen + [id], collection, usable, limit),
    )
  }
}

proof fn is_at_least_one_term(count: Int, at: Int, term: fn(Int) -> Int) {
  require 0 <= at < count, every other in 0..count { term(other) >= 0 }
  claim range_list(0, count).sum(term) >= term(at)
}

proof fn is_never_negative(
  count: Int,
  chosen: [Int],
  collection: Collection,
  usable: [Bool],
  limit: Int,
) {
  claim trying(count, chosen, collection, usable, limit) >= 0
  decreases count

  if count > 0 {
    prove every id in 0..collection.books.size {
      trying(count - 1, chosen + [id], collection, usable, limit) >= 0
    } by {
      is_never_negative(count - 1, chosen + [id], collection, usable, limit)
    }
  }
}
