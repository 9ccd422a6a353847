// Narrows a fatal set of withdrawals to a group from which none can be left out. Nothing here is
// proved, so larger_groups.stet checks the answer.
//
// That means sparing withdrawals to see if the rest are safe, perhaps thousands of times. Searching
// the whole journal each time would take minutes. So the distances to both of its ends are kept,
// and as the withdrawals are tried in order of volume, only a few layers change between two tries.
import ./agreement { Agreement }
import ./choices { Layer, Step }
import ./collection { BookId, Usable }
import ./run { Pick, Run }
import ./search { Distances }
import ./survey { Survey }

// A withdrawal by its position in the batch, and a run that's left if just that one is spared.
pub data Culprit { at: Size, run: Run }

// `batch` has each withdrawal's books. `last_straw` and all the `suspects` are fatal together,
// though the suspects alone are safe. Returns those that are needed for that. Given a choice, it
// blames the earlier volumes, and then the earlier rows.
pub fn find(
  agreement: Agreement,
  batch: [List<BookId>],
  last_straw: Size,
  suspects: [Size],
) -> List<Culprit> {
  survey = agreement.survey
  var trial = Trial.new(survey), culprits = List<Culprit>()
  trial.withdraw(survey, batch[last_straw])
  for at in suspects { trial.withdraw(survey, batch[at]) }

  // A withdrawal that takes no wanted volume can't be to blame.
  by_volume = suspects
    .filter(at => first_layer(survey, batch[at]) is not none)
    .sorted_by(at => survey.collection.first_volume_in(batch[at]))
  if not by_volume.is_empty() {
    narrow(agreement, batch, last_straw, by_volume, edit trial, edit culprits)
  }

  culprits.sorted_by(culprit => culprit.at)
}

// The same, but much quicker, for when `run` outlives them all. Only copies are at stake then, so
// only a suspect that has one of the last straw's volumes can matter.
pub fn find_by_copies(
  agreement: Agreement,
  batch: [List<BookId>],
  last_straw: Size,
  suspects: [Size],
  run: Run,
) -> List<Culprit> {
  survey = agreement.survey
  books = survey.collection.books
  at_stake = Set.of(batch[last_straw].flat_map(id => books[id].volumes))
  sharing = suspects.filter(at => {
    batch[at].any(id => books[id].volumes.any(volume => at_stake.has(volume)))
  })

  var trial = Trial.new(survey), culprits = List<Culprit>()
  trial.withdraw(survey, batch[last_straw])
  for at in sharing { trial.withdraw(survey, batch[at]) }

  for at in sharing.sorted_by(at => survey.collection.first_volume_in(batch[at])).reversed() {
    trial.spare(survey, batch[at])
    if agreement.is_any_short(trial.usable, batch[last_straw]) { continue }
    trial.withdraw(survey, batch[at])
    culprits.push(Culprit { at, run })
  }

  culprits.sorted_by(culprit => culprit.at)
}

// Spares as many of the suspects as it can without making the group safe, and blames the rest.
fn narrow(
  agreement: Agreement,
  batch: [List<BookId>],
  last_straw: Size,
  suspects: [Size],
  edit trial: Trial,
  edit culprits: List<Culprit>,
) {
  survey = agreement.survey
  for at in suspects { trial.spare(survey, batch[at]) }
  if agreement.is_any_short(trial.usable, batch[last_straw]) { return }
  layer = first_layer(survey, batch[suspects[0]]) else panic("each suspect has a wanted volume")
  place = trial.step_of_a_run(survey, layer) else return
  if suspects is [at] {
    culprits.push(Culprit { at, run: trial.run_through(survey, layer, place) })
  }

  for at in suspects { trial.withdraw(survey, batch[at]) }

  if suspects.size > 1 {
    half = suspects.size / 2
    narrow(agreement, batch, last_straw, suspects[half..], edit trial, edit culprits)
    narrow(agreement, batch, last_straw, suspects[..half], edit trial, edit culprits)
  }
}

fn layer_of(survey: Survey, volume: Int) -> Size {
  survey.layers.partition_point(layer => layer.volume < volume)
}

// Returns none if the books have no wanted volume.
fn first_layer(survey: Survey, books: [BookId]) -> Size? {
  layer_of(survey, try survey.collection.first_wanted_in(books))
}

// The collection with some books withdrawn.
type Trial {
  usable: Usable,
  times_withdrawn: List<Int>,  // for each book, since withdrawals may overlap
  mirrored: List<Layer>,       // the layers from last to first, with their steps flipped
  to_end: Route,
  to_start: Route,  // through the mirrored layers
}

fn Trial.new(survey: Survey) -> Trial {
  Trial {
    usable: survey.usable,
    times_withdrawn: List.filled(survey.usable.size, 0),
    mirrored: survey.layers.reversed().map(layer => Layer {
      ..layer,
      steps: layer.steps.map(step => Step { ..step, from: step.to, to: step.from }),
    }),
    to_end: Route {},
    to_start: Route {},
  }
}

fn Trial.withdraw(edit self, survey: Survey, books: [BookId]) { @adjust(survey, books, 1) }

fn Trial.spare(edit self, survey: Survey, books: [BookId]) { @adjust(survey, books, -1) }

fn Trial.adjust(edit self, survey: Survey, books: [BookId], times: Int) {
  for id in books {
    @times_withdrawn[id] += times
    @usable[id] = survey.usable[id] and @times_withdrawn[id] == 0

    // A distance is out of date if the way from there may pass through the book.
    inside = survey.collection.books[id].wanted()
    if inside.is_empty() { continue }
    @to_start.known.truncate(layer_of(survey, inside[0]))
    @to_end.known.truncate(survey.layers.size - 1 - layer_of(survey, inside[inside.size - 1]))
  }
}

// Returns a step of layer `at` that some run within the switch limit takes, if there's such a run.
fn Trial.step_of_a_run(edit self, survey: Survey, at: Size) -> Size? {
  after = @to_end.distances(survey.layers, @usable, at)
  before = @to_start.distances(@mirrored, @usable, survey.layers.size - 1 - at)
  for place in 0..after.size {
    if before[place] is some(so_far) and after[place] is some(rest) {
      if so_far + rest <= survey.max_switches { return place }
    }
  }

  none
}

// Returns a run through the step that `step_of_a_run` has just found.
fn Trial.run_through(self, survey: Survey, at: Size, place: Size) -> Run {
  earlier = @to_start.follow(@mirrored, survey.layers.size - 1 - at, place)
  Run { picks: earlier[1..].reversed() + @to_end.follow(survey.layers, at, place) }
}

// The distances to the last layer, for as many layers back from it as are up to date.
type Route { known: List<Distances> = [] }

fn Route.distances(edit self, layers: [Layer], usable: Usable, at: Size) -> Distances {
  last = layers.size - 1
  if @known.is_empty() {
    @known.push(search.last_distances(layers[last].steps, usable))
  }

  for layer in reverse at..layers.size - @known.size {
    next = @known[last - layer - 1]
    @known.push(search.distances_before(layers[layer].steps, usable, layers[layer + 1].steps, next))
  }

  @known[last - at]
}

// Returns the picks from step `place` of layer `start` to the last layer, with the fewest switches.
fn Route.follow(self, layers: [Layer], start: Size, place: Size) -> List<Pick> {
  last = layers.size - 1
  var picks = List<Pick>(), here = place
  for at in start..=last {
    step = layers[at].steps[here]
    picks.push(Pick { volume: layers[at].volume, book: step.book })
    if at == last { break }

    distance = @known[last - at][here]
    here = search.next_place(step, distance, layers[at + 1].steps, @known[last - at - 1], 0)
      else panic("a step's distance comes from a step after it")
  }

  picks
}
