// Finds out whether the rest of a show can be played from a position for less than some limit. It
// searches depth first, and remembers what it has learned about each position.
//
// Before it searches a position, it asks the same question without the ties to the furthest scene.
// Dropping ties can only make the rest cheaper, so a no settles it, along with every other position
// that differs only in those. That's what makes the search quick enough.
import ../answer { nothing_beats }
import ../booth { Place }
import ../cost { Cost, out_of_reach }
import ./course { Course }
import ./position {
  Choice, Position, Tie, fewer_ties_ask_less, rival_has_a_choice, start_has_floor,
}

pub type Solver {
  pub readonly course: Course,
  known: Map<Point, Map<List<Tie>, Bounds>> = Map(),
  bytes: Int = 0,  // This is roughly how much memory that takes.
  max_bytes: Int,
}
  claim every point, by_ties in @known {
    every ties, bounds in by_ties { point.with_ties(ties).has_floor(@course, bounds.floor) }
  }

// A position, apart from its ties.
data Point { scene: Size, place: Size, next: Size, room: Int }

spec fn Point.with_ties(self, ties: List<Tie>) -> Position {
  Position { scene: @scene, place: @place, next: @next, room: @room, ties }
}

fn point_of(position: Position) -> Point {
  Point { scene: position.scene, place: position.place, next: position.next, room: position.room }
}

// No way to finish costs less than the floor, and one costs no more than the ceiling.
data Bounds { floor: Cost = Cost {}, ceiling: Cost = out_of_reach }

pub fn Solver.new(take course: Course, max_bytes: Int = 1_000_000_000) -> Solver {
  claim result.course == course

  Solver { course, max_bytes }
}

pub type Reply = found(List<Choice>) | needs(floor: Cost) | stopped

// Looks for a plan for the whole course that costs less than the limit.
pub fn Solver.plan_below(edit self, limit: Cost, should_stop: fn() -> Bool) -> Reply {
  claim @course == old @course
  claim if result is :needs(floor) {
    not floor.is_below(limit) and nothing_beats(@course.show, @course.timeline, floor)
  }

  answer = @ask(Position {}, limit, should_stop) else return :stopped
  if not answer.is_below(limit) {
    proof start_has_floor(@course, answer)
    return :needs(answer)
  }

  :found(@retrace(limit, should_stop) else return :stopped)
}

// Lists the choices of a plan that's known to exist.
fn Solver.retrace(edit self, limit: Cost, should_stop: fn() -> Bool) -> List<Choice>? {
  claim @course == old @course

  var choices = List<Choice>(), position = Position {}, left = limit, number: Size = 0
  while not position.is_end(@course) {
    if number == position.choice_count(@course) { panic("the search lost its plan") }
    choice = position.choice(number)
    number += 1
    rest = left.minus(position.price(@course, choice) else continue)
    after = position.after(@course, choice)
    if (try @ask(after, rest, should_stop)).is_below(rest) {
      choices.push(choice)
      (position, left, number) = (after, rest, 0)
    }
  }

  choices
}

// A position that's being searched. `lowest` is the best answer of the choices that were tried.
data Question { position: Position, limit: Cost, tried: Size = 0, lowest: Cost = out_of_reach }

// Whether it has found a way below its limit, or else `lowest` is a floor for the choices so far.
spec fn Question.is_sound(self, course: Course) -> Bool {
  @position.scene != course.show.scenes.size
    and (@lowest.is_below(@limit) or every rival: List<List<Place>> {
      not (@position.fits(course, rival) and @position.number_of(rival) < @tried)
        or @position.leaves_at_least(course, rival, @lowest)
    })
}

spec fn is_answer(answer: Cost, course: Course, position: Position, limit: Cost) -> Bool {
  answer.is_below(limit) or position.has_floor(course, answer)
}

// An answer that's below the limit is a ceiling, and any other is a floor. None means it was
// stopped. This keeps its own stack, since a long show would be too deep for recursion.
fn Solver.ask(edit self, position: Position, limit: Cost, should_stop: fn() -> Bool) -> Cost? {
  claim @course == old @course
  claim if result is some(answer) { is_answer(answer, @course, position, limit) }

  var open = List<Question>()
  loop {
    invariant every question in open { question.is_sound(@course) }

    if open.pop() is some(latest) {
      if should_stop() { return none }
      var question = latest
      if @try_choices(edit question) is some(deeper) {
        open.push(question)
        open.push(deeper)
      } else {
        @remember(question)
      }
    } else {
      match take @look_up(copy position, limit) {
        :known(answer) => return answer
        :ask_first(question) => open.push(question)
      }
    }
  }
}

// Goes on until the question is answered, or returns another that has to be answered first.
fn Solver.try_choices(self, edit question: Question) -> Question? {
  proved require question.is_sound(@course)
  claim question.is_sound(@course)
  claim if result is some(deeper) {
    deeper.is_sound(@course)
  } else {
    is_answer(question.lowest, @course, question.position, question.limit)
  }

  // Every way to finish begins with one of the choices, so a floor for them all is the position's.
  spec here = question.position
  prove every rival: List<List<Place>> {
    if here.fits(@course, rival) {
      here.number_of(rival) < 4 * (@course.timeline.performer_count - here.place)
    }
  } by {
    rival_has_a_choice(here, @course, rival)
  }

  if question.tried == 0 and question.position.is_stuck(@course) { return none }

  while question.tried < question.position.choice_count(@course)
      and not question.lowest.is_below(question.limit) {
    match take @answer_with(question.position, question.tried, question.limit) {
      :known(total) => if total.is_below(question.lowest) { question.lowest = total }
      :ask_first(deeper) => return deeper
    }

    question.tried += 1
  }

  none
}

// Answers a question for just the ways to finish that begin with one choice.
fn Solver.answer_with(self, position: Position, number: Size, limit: Cost) -> Lookup {
  proved require position.scene != @course.show.scenes.size
  claim match result {
    :known(total) => total.is_below(limit) or every rival: List<List<Place>> {
      not (position.fits(@course, rival) and position.number_of(rival) == number)
        or position.leaves_at_least(@course, rival, total)
    }
    :ask_first(question) => question.is_sound(@course)
  }

  choice = position.choice(number)
  prove every rival: List<List<Place>> {
    if position.fits(@course, rival) and position.number_of(rival) == number {
      position.is_left_by(@course, rival, choice)
    }
  }

  price = position.price(@course, choice) else return :known(out_of_reach)
  if not price.is_below(limit) { return :known(price) }
  match take @look_up(position.after(@course, choice), limit.minus(price)) {
    :known(rest) => :known(price.plus(rest))
    :ask_first(question) => :ask_first(question)
  }
}

type Lookup = known(Cost) | ask_first(Question)

fn Solver.look_up(self, take position: Position, limit: Cost) -> Lookup {
  claim match result {
    :known(answer) => is_answer(answer, @course, old position, limit)
    :ask_first(question) => question.is_sound(@course)
  }

  if position.is_end(@course) { return :known(Cost {}) }

  by_ties = @known.get(point_of(position)) else {
    position.ties.clear()
    return :ask_first(Question { position, limit })
  }

  var count = position.ties.size, undecided = position.ties.size
  loop {
    if by_ties.get(position.ties[..count]) is some(bounds) {
      proof fewer_ties_ask_less(
        position,
        point_of(position).with_ties(position.ties[..count]),
        @course,
        bounds.floor,
      )
      if not bounds.floor.is_below(limit) { return :known(bounds.floor) }
      if bounds.ceiling.is_below(limit) {
        if count == position.ties.size { return :known(bounds.ceiling) }
        break
      }
    }

    undecided = count
    if count == 0 { break }
    count = @count_nearer(position.ties[..count])
  }

  position.ties.truncate(undecided)
  :ask_first(Question { position, limit })
}

// Counts the ties that are left without those to the furthest scene.
fn Solver.count_nearer(self, ties: [Tie]) -> Size {
  appearances = @course.timeline.appearances
  furthest = appearances[ties[ties.size - 1].appearance].scene
  1 + (ties.find_last_where(tie => appearances[tie.appearance].scene < furthest) else -1)
}

fn Solver.remember(edit self, question: Question) {
  proved require is_answer(question.lowest, @course, question.position, question.limit)

  if @bytes > @max_bytes { @forget_some() }

  edit by_ties = @known.get_or_insert(point_of(question.position), Map())
  edit bounds = by_ties.get_or_insert_by(question.position.ties, () => {
    @bytes += bytes_for(question.position.ties)
    Bounds {}
  })

  if question.lowest.is_below(question.limit) {
    bounds.ceiling = question.lowest
  } else {
    bounds.floor = question.lowest
  }
}

// The positions with the most ties go first, since they stand for the fewest others.
fn Solver.forget_some(edit self) {
  @bytes = 0
  for _, edit by_ties in @known {
    (count, total) = (by_ties.size, by_ties.map((ties, _) => ties.size).sum())
    by_ties.retain((ties, _) => ties.size * count < total)
    for ties, _ in by_ties { @bytes += bytes_for(ties) }
  }
}

fn bytes_for(ties: [Tie]) -> Int { 120 + 12 * ties.size }
