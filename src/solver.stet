// Finds out whether the rest of a show can be played from a position for less than some limit. It
// searches depth first, and remembers what it has learned about each position.
//
// Before it searches a position, it asks the same question without the ties to the furthest scene.
// Dropping ties can only make the rest cheaper, so a no settles it, along with every other position
// that differs only in those. That's what makes the search quick enough.
import ./cost { Cost, out_of_reach }
import ./course { Course }
import ./position { Choice, Position, Tie }
import ./show { Show }

pub type Solver {
  pub readonly course: Course,
  known: Map<Point, Map<List<Tie>, Bounds>> = Map(),
  bytes: Int = 0,  // This is roughly how much memory that takes.
  max_bytes: Int,
}

// A position, apart from its ties.
data Point { scene: Size, place: Size, next: Size, room: Int }

fn point_of(position: Position) -> Point {
  Point { scene: position.scene, place: position.place, next: position.next, room: position.room }
}

// No way to finish costs less than the floor, and one costs no more than the ceiling.
data Bounds { floor: Cost = Cost {}, ceiling: Cost = out_of_reach }

pub fn Solver.new(take course: Course, max_bytes: Int = 1_000_000_000) -> Solver {
  Solver { course, max_bytes }
}

// How many steps the solver gets, when it takes turns with a search that keeps this many drafts.
pub fn steps_for_turn(show: Show, width: Size) -> Int {
  16 * width * show.scenes.size * show.performers.size
}

pub type Outcome = found(List<Choice>) | needs(floor: Cost) | stopped

// Looks for a plan for the whole course that costs less than the limit.
pub fn Solver.plan_below(edit self, limit: Cost, should_stop: fn() -> Bool) -> Outcome {
  answer = @ask(Position {}, limit, should_stop) else return :stopped
  if not answer.is_below(limit) { return :needs(answer) }
  :found(@retrace(limit, should_stop) else return :stopped)
}

// Lists the choices of a plan that's known to exist.
fn Solver.retrace(edit self, limit: Cost, should_stop: fn() -> Bool) -> List<Choice>? {
  var choices = List<Choice>(), position = Position {}, left = limit, number: Size = 0
  while not position.is_end(@course) {
    if number == position.choice_count(@course) { panic("the search lost its plan") }
    choice = position.choice(number)
    number += 1
    rest = left.minus(position.price(@course, choice) else continue)
    after = position.after(@course, choice)
    if (try @ask(after, rest, should_stop)).is_below(rest) {
      choices.push(choice)
      (position, left, number) = (after, rest, 0)
    }
  }

  choices
}

// A position that's being searched. `lowest` is the best answer of the choices that were tried.
data Question { position: Position, limit: Cost, tried: Size = 0, lowest: Cost = out_of_reach }

// An answer that's below the limit is a ceiling, and any other is a floor. None means it was
// stopped. This keeps its own stack, since a long show would be too deep for recursion.
fn Solver.ask(edit self, position: Position, limit: Cost, should_stop: fn() -> Bool) -> Cost? {
  var open = List<Question>()
  loop {
    if open.pop() is some(latest) {
      if should_stop() { return none }
      var question = latest
      if @try_choices(edit question) is some(deeper) {
        open.push(question)
        open.push(deeper)
      } else {
        @remember(question)
      }
    } else {
      match take @look_up(copy position, limit) {
        :known(answer) => return answer
        :ask_first(question) => open.push(question)
      }
    }
  }
}

// Goes on until the question is answered, or returns another that has to be answered first.
fn Solver.try_choices(self, edit question: Question) -> Question? {
  if question.tried == 0 and question.position.is_stuck(@course) { return none }

  while question.tried < question.position.choice_count(@course)
      and not question.lowest.is_below(question.limit) {
    choice = question.position.choice(question.tried)
    if question.position.price(@course, choice) is some(price) {
      left = question.limit.minus(price)
      var total = price
      if Cost {}.is_below(left) {
        match take @look_up(question.position.after(@course, choice), left) {
          :known(rest) => total = price.plus(rest)
          :ask_first(deeper) => return deeper
        }
      }

      if total.is_below(question.lowest) { question.lowest = total }
    }

    question.tried += 1
  }

  none
}

type Lookup = known(Cost) | ask_first(Question)

fn Solver.look_up(self, take position: Position, limit: Cost) -> Lookup {
  if position.is_end(@course) { return :known(Cost {}) }

  by_ties = @known.get(point_of(position)) else {
    position.ties.clear()
    return :ask_first(Question { position, limit })
  }

  var count = position.ties.size, undecided = position.ties.size
  loop {
    if by_ties.get(position.ties[..count]) is some(bounds) {
      if not bounds.floor.is_below(limit) { return :known(bounds.floor) }
      if bounds.ceiling.is_below(limit) {
        if count == position.ties.size { return :known(bounds.ceiling) }
        break
      }
    }

    undecided = count
    if count == 0 { break }
    count = @count_nearer(position.ties[..count])
  }

  position.ties.truncate(undecided)
  :ask_first(Question { position, limit })
}

// Counts the ties that are left without those to the furthest scene.
fn Solver.count_nearer(self, ties: [Tie]) -> Size {
  appearances = @course.timeline.appearances
  furthest = appearances[ties[ties.size - 1].appearance].scene
  1 + (ties.find_last_where(tie => appearances[tie.appearance].scene < furthest) else -1)
}

fn Solver.remember(edit self, question: Question) {
  if @bytes > @max_bytes { @forget_some() }

  edit by_ties = @known.get_or_insert(point_of(question.position), Map())
  edit bounds = by_ties.get_or_insert_by(question.position.ties, () => {
    @bytes += bytes_for(question.position.ties)
    Bounds {}
  })

  if question.lowest.is_below(question.limit) {
    bounds.ceiling = question.lowest
  } else {
    bounds.floor = question.lowest
  }
}

// The positions with the most ties go first, since they stand for the fewest others.
fn Solver.forget_some(edit self) {
  @bytes = 0
  for _, edit by_ties in @known {
    (count, total) = (by_ties.size, by_ties.map((ties, _) => ties.size).sum())
    by_ties.retain((ties, _) => ties.size * count < total)
    for ties, _ in by_ties { @bytes += bytes_for(ties) }
  }
}

fn bytes_for(ties: [Tie]) -> Int { 120 + 12 * ties.size }
