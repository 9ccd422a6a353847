// Proves that there are exactly as many paths through the layers as there are runs, for any switch
// limit and any set of usable books.
//
// The books chosen so far lead to one junction, whose open books are those that are unfinished.
// A further book keeps the choice valid just if there's a step for it there. So by induction from
// the last volume, a choice has as many endings as there are paths on from its junction.
import ./all_runs { extending, starts_a_run, switches }
import ./choices { Layer, Step }
import ./collection { BookId, Collection }
import ./halves
import ./paths
import ./run { Run }

pub proof fn counts_agree(layers: [Layer], collection: Collection, usable: [Bool], limit: Int) {
  require choices.are_laid_out(layers, collection)
  claim paths.within(layers, usable, limit) == all_runs.within(collection, usable, limit)

  endings_agree(layers, collection, usable, limit, [], 0)
}

pub proof fn exact_counts_agree(layers: [Layer], collection: Collection, usable: [Bool], n: Int) {
  require choices.are_laid_out(layers, collection), n >= 0
  claim paths.complete(layers, usable, n)
    == all_runs.within(collection, usable, n) - all_runs.within(collection, usable, n - 1)

  counts_agree(layers, collection, usable, n)
  halves.both_ways_agree(layers, usable, n)
  halves.both_ways_agree(layers, usable, n - 1)
}

pub proof fn finds_each_run(layers: [Layer], collection: Collection, usable: [Bool], run: Run) {
  require choices.are_laid_out(layers, collection), run.is_complete(collection, usable)
  claim any n in 0..=run.switch_count(collection) { paths.complete(layers, usable, n) != 0 }

  run.is_counted(collection, usable)
  counts_agree(layers, collection, usable, run.switch_count(collection))
  halves.both_ways_agree(layers, usable, run.switch_count(collection))
}

// `open` is the chosen books that have a volume that's still to come.
spec fn are_open(open: [BookId], chosen: [Int], collection: Collection) -> Bool {
  wanted = collection.wanted.in_order()
  0 <= chosen.size <= wanted.size and every id: BookId {
    open.has(id)
      == (chosen.has(id)
        and any at in chosen.size..wanted.size { collection.supplies(id, wanted[at]) })
  }
}

// A choice that has gone wrong can't be mended by later books.
proof fn has_no_ending(chosen: [Int], collection: Collection, usable: [Bool], limit: Int) {
  require not starts_a_run(chosen, collection, usable) or switches(chosen, collection) > limit
  claim extending(chosen, collection, usable, limit) == 0
  decreases collection.wanted.in_order().size - chosen.size

  if chosen.size < collection.wanted.in_order().size {
    prove every id in 0..collection.books.size {
      extending(chosen + [id], collection, usable, limit) == 0
    } by {
      has_no_ending(chosen + [id], collection, usable, limit)
    }
  }
}

proof fn one_more_book(chosen: [Int], collection: Collection, usable: [Bool], id: Int) {
  require chosen.size < collection.wanted.in_order().size
  claim starts_a_run(chosen + [id], collection, usable)
    == (starts_a_run(chosen, collection, usable)
      and 0 <= id < usable.size
      and usable[id]
      and collection.supplies(id, collection.wanted.in_order()[chosen.size])
      and every other in chosen { id == other or not collection.overlap(id, other) })
  claim switches(chosen + [id], collection)
    == switches(chosen, collection)
      + if chosen.last() is some(last) {
        Int(all_runs.library_of(last, collection) != all_runs.library_of(id, collection))
      } else {
        0
      }
}

// Each volume that a book supplies has a place among the wanted ones.
proof fn is_wanted(collection: Collection, id: Int, volume: Int) {
  require collection.supplies(id, volume)
  claim collection.wanted.in_order().has(volume)
  claim collection.books[id].wanted()[0] <= volume
  claim volume <= collection.books[id].wanted()[collection.books[id].wanted().size - 1]
}

// The graph offers a book at a junction just if it's a valid next choice.
proof fn offers_valid_books(
  chosen: [Int],
  open: [BookId],
  collection: Collection,
  usable: [Bool],
  id: BookId,
) {
  require starts_a_run(chosen, collection, usable), are_open(open, chosen, collection)
  require chosen.size < collection.wanted.in_order().size
  claim starts_a_run(chosen + [id], collection, usable)
    == (id < usable.size
      and usable[id]
      and choices.can_supply(id, collection, collection.wanted.in_order()[chosen.size], open))

  spec wanted = collection.wanted.in_order()
  spec volume = wanted[chosen.size]
  spec fits = collection.supplies(id, volume)
    and every other in chosen { id == other or not collection.overlap(id, other) }
  one_more_book(chosen, collection, usable, id)
  if open.first_where(other => collection.supplies(other, volume)) is some(owner) {
    prove chosen.has(owner)
  } else if id < collection.books.size and collection.books[id].wanted().size > 0 {
    spec first = collection.books[id].wanted()[0]
    is_wanted(collection, id, first)
    if fits {
      // An earlier volume of this book would have been taken from another, or it would be open.
      is_wanted(collection, id, volume)
      prove every at in 0..chosen.size { wanted[at] != first }
    } else if choices.can_supply(id, collection, volume, open) {
      // A finished book has only earlier volumes, so only an open one can be in the way.
      prove every other in chosen {
        every own in collection.books[id].wanted() { not collection.supplies(other, own) }
      } by {
        is_wanted(collection, id, own)
        if collection.supplies(other, own) { prove open.has(other) }
      }
    }
  }
}

proof fn keeps_track_of_open_books(
  chosen: [Int],
  open: [BookId],
  unfinished: [BookId],
  collection: Collection,
  book: BookId,
) {
  require are_open(open, chosen, collection), chosen.size < collection.wanted.in_order().size
  require collection.supplies(book, collection.wanted.in_order()[chosen.size])
  require choices.stay_open(
    unfinished,
    collection,
    collection.wanted.in_order()[chosen.size],
    open,
    book,
  )
  claim are_open(unfinished, chosen + [book], collection)

  spec wanted = collection.wanted.in_order()
  prove every id: BookId {
    unfinished.has(id)
      == ((chosen + [book]).has(id)
        and any at in chosen.size + 1..wanted.size { collection.supplies(id, wanted[at]) })
  }
}

// Adding up over a junction's steps comes to the same as adding up over the books.
proof fn sum_by_book(steps: [Step], from: Int, book_count: Int, value: fn(Int) -> Int) {
  require every step in steps { step.book < book_count }
  require every id in 0..book_count {
    choices.moves(steps, from, id) == 1 or choices.moves(steps, from, id) == 0 and value(id) == 0
  }

  claim steps.sum(step => if step.from == from { value(step.book) } else { 0 })
    == range_list(0, book_count).sum(id => value(id))

  prove every step in steps {
    range_list(0, book_count)
        .sum(id => if step.from == from and step.book == id { value(id) } else { 0 })
      == if step.from == from { value(step.book) } else { 0 }
  } by {
    sum_differs_at(
      range_list(0, book_count),
      step.book,
      id => if step.from == from and step.book == id { value(id) } else { 0 },
      _ => 0,
    )
  }

  prove every id in 0..book_count {
    steps.sum(step => if step.from == from and step.book == id { value(id) } else { 0 })
      == value(id)
  }

  sum_by_rows_or_columns(
    steps,
    range_list(0, book_count),
    (step, id) => if step.from == from and step.book == id { value(id) } else { 0 },
    step => if step.from == from { value(step.book) } else { 0 },
    id => value(id),
  )
}

// The paths on from `junction`, which `chosen` has led to.
spec fn onward(
  layers: [Layer],
  collection: Collection,
  usable: [Bool],
  limit: Int,
  chosen: [Int],
  junction: Int,
) -> Int {
  layer = layers.get(chosen.size) else return 0
  layer.steps.sum(step => if paths.is_usable(step, usable) and step.from == junction {
    paths.finishing(
      layers,
      usable,
      chosen.size,
      step,
      limit - switches(chosen + [step.book], collection),
    )
  } else {
    0
  })
}

spec fn leads_to(
  layers: [Layer],
  collection: Collection,
  usable: [Bool],
  chosen: [Int],
  junction: Int,
) -> Bool {
  chosen.size < layers.size
    and 0 <= junction < layers[chosen.size].before.size
    and starts_a_run(chosen, collection, usable)
    and are_open(layers[chosen.size].before[junction], chosen, collection)
}

proof fn endings_agree(
  layers: [Layer],
  collection: Collection,
  usable: [Bool],
  limit: Int,
  chosen: [Int],
  junction: Int,
) {
  require choices.are_laid_out(layers, collection),
    leads_to(layers, collection, usable, chosen, junction)
  claim extending(chosen, collection, usable, limit)
    == onward(layers, collection, usable, limit, chosen, junction)
  decreases (layers.size - chosen.size, 1)

  spec layer = layers[chosen.size]
  spec open = layer.before[junction]
  prove choices.is_right(layer, collection)

  prove every id in 0..collection.books.size {
    choices.moves(layer.steps, junction, id) == 1
      or choices.moves(layer.steps, junction, id) == 0
        and extending(chosen + [id], collection, usable, limit) == 0
  } by {
    offers_valid_books(chosen, open, collection, usable, id)
    if not starts_a_run(chosen + [id], collection, usable) {
      has_no_ending(chosen + [id], collection, usable, limit)
    }
  }

  sum_by_book(
    layer.steps,
    junction,
    collection.books.size,
    id => extending(chosen + [id], collection, usable, limit),
  )
  prove every step in layer.steps {
    if step.from == junction {
      extending(chosen + [step.book], collection, usable, limit)
        == if paths.is_usable(step, usable) {
          paths.finishing(
            layers,
            usable,
            chosen.size,
            step,
            limit - switches(chosen + [step.book], collection),
          )
        } else {
          0
        }
    }
  } by {
    if paths.is_usable(step, usable) {
      keeps_track_of_open_books(chosen, open, layer.after[step.to], collection, step.book)
      endings_agree_after(layers, collection, usable, limit, chosen + [step.book], step)
    }
  }
}

// The same, where `step` took the last of the chosen books.
proof fn endings_agree_after(
  layers: [Layer],
  collection: Collection,
  usable: [Bool],
  limit: Int,
  chosen: [Int],
  step: Step,
) {
  require choices.are_laid_out(layers, collection), starts_a_run(chosen, collection, usable)
  require 0 < chosen.size <= layers.size, layers[chosen.size - 1].steps.has(step)
  require step.library == all_runs.library_of(chosen[chosen.size - 1], collection)
  require step.to < layers[chosen.size - 1].after.size
  require are_open(layers[chosen.size - 1].after[step.to], chosen, collection)
  claim extending(chosen, collection, usable, limit)
    == paths.finishing(layers, usable, chosen.size - 1, step, limit - switches(chosen, collection))
  decreases (layers.size - chosen.size, 2)

  if switches(chosen, collection) > limit {
    has_no_ending(chosen, collection, usable, limit)
  } else if chosen.size < layers.size {
    endings_agree(layers, collection, usable, limit, chosen, step.to)
    spec layer = layers[chosen.size]
    prove every next in layer.steps {
      switches(chosen + [next.book], collection)
        == switches(chosen, collection) + Int(step.library != next.library)
    } by {
      prove choices.is_move(next, collection, layer.volume, layer.before, layer.after)
    }
  }
}
