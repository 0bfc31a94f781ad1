// A slow model of a job and of what each key does to it, written from the words of SPEC.md,
// README.md and NOTES.md. It never looks at the program's sketch, and its points keep their ids for
// good.
import ./compass { Axis, Direction }
import ./figures { Figures }
import ./fittings { Fitting }
import ./pipes { Bore }

pub type Id = Int

// Says that `high` is `length` further east, north or up than `low`.
pub data Tape { low: Id, high: Id, axis: Axis, length: Int }
pub data Link { low: Id, high: Id, axis: Axis, size: Bore }

// A straight row of points, from low to high.
pub data Line { points: List<Id>, axis: Axis }

pub fn Line.low(self) -> Id { @points[0] }
pub fn Line.high(self) -> Id { @points[@points.size - 1] }

pub data Drawing {
  // These are the points in the order they were drawn, each with its steps east, north and up.
  places: Map<Id, [Int; 3]> = Map.of_pairs([(0, [0, 0, 0])]),
  links: List<Link> = [],
  valves: Set<Id> = Set(),
  couplings: Set<Id> = Set(),
  tapes: List<Tape> = [],
  first_size: Bore = :medium,  // This is for pipe that's drawn on blank paper.
  stock_length: Int = 0,
}

fn is_forward(way: Direction) -> Bool { way is :east | :north | :up }

pub fn Drawing.next(self, point: Id, way: Direction) -> Id? {
  for link in @links {
    if link.axis != way.axis { continue }
    if is_forward(way) and link.low == point { return link.high }
    if not is_forward(way) and link.high == point { return link.low }
  }

  none
}

fn Link.has(self, point: Id) -> Bool { @low == point or @high == point }
fn Drawing.links_at(self, point: Id) -> List<Link> { @links.filter(link => link.has(point)) }
fn Drawing.axes_at(self, point: Id) -> List<Axis> { @links_at(point).map(link => link.axis) }

fn Drawing.is_branch(self, link: Link, point: Id) -> Bool {
  @axes_at(point).size == 3 and @axes_at(point).count(axis => axis == link.axis) == 1
}

// Returns the size of each pipe at a point, largest first, except that a tee's branch comes last.
pub fn Drawing.sizes_at(self, point: Id) -> List<Bore> {
  @links_at(point)
    .sorted_by(link => (@is_branch(link, point), -Int(link.size)))
    .map(link => link.size)
}

fn Drawing.first_link(self, line: Line) -> Link {
  @links.first_where(link => link.has(line.points[0]) and link.has(line.points[1]))
    else panic("a line has a link")
}

pub fn Drawing.size_of(self, line: Line) -> Bore { @first_link(line).size }

// Returns the links that this one leads to through plain pipe, elbows, valves and the runs of tees.
pub fn Drawing.section_of(self, line: Line) -> Set<Link> {
  var section = Set.of([@first_link(line)])
  loop {
    before = section.size
    for link in section.keys() {
      for end in [link.low, link.high] {
        if @couplings.has(end) or @is_branch(link, end) { continue }
        section.extend(@links_at(end).filter(other => not @is_branch(other, end)))
      }
    }

    if section.size == before { return section }
  }
}

pub fn Drawing.fitting_at(self, point: Id) -> Fitting? {
  axes = @axes_at(point)
  if @valves.has(point) { return :valve }
  if @couplings.has(point) {
    return if Set.of(@sizes_at(point)).size == 2 { :reducer } else { :coupling }
  }

  if axes.size == 3 { return :tee }
  if axes is [one, other] and one != other { :elbow } else { none }
}

pub fn Drawing.is_stop(self, point: Id) -> Bool {
  @fitting_at(point) is not none or @axes_at(point).size < 2
}

pub fn Drawing.room_taken(self, point: Id, piece: Line, figures: Figures) -> Int {
  (own, sizes) = (Int(@size_of(piece)), @sizes_at(point).map(size => Int(size)))
  match @fitting_at(point) {
    none => 0
    some(:valve) => figures.valves[own]
    some(:coupling) => figures.couplings[own]
    some(:reducer) => figures.reducers[3 - sizes[0] - sizes[1]]  // The largest pair is first.
    some(:elbow) => figures.elbows[own]
    some(:tee) if @axes_at(point).count(axis => axis == piece.axis) == 2 =>
      figures.tee_runs[own][sizes[2]]
    some(:tee) => figures.tee_branches[sizes[0]][own]
  }
}

// Returns the least distance between centers that leaves some pipe, and fills the sockets.
pub fn Drawing.least_centers(self, piece: Line, figures: Figures) -> Int {
  ends = [piece.low(), piece.high()]
  depth =
    ends.count(end => @fitting_at(end) is not none) * Int(figures.sockets[Int(@size_of(piece))])
  ends.sum(end => @room_taken(end, piece, figures)) + max(depth, 1)
}

// Returns the lengths to cut, from the end that was drawn first, or none if the piece isn't ready.
pub fn Drawing.lengths(self, piece: Line, figures: Figures) -> List<Int>? {
  centers = try @length_of(piece)
  if centers < @least_centers(piece, figures) { return none }
  ends = [piece.low(), piece.high()].sorted_by(end => @number(end))
  cut = centers - ends.sum(end => @room_taken(end, piece, figures))
  if @stock_length == 0 { return [cut] }

  // Whole lengths are laid until the rest fits in one.
  own = Int(@size_of(piece))
  var lengths: List<Int> = [cut]
  while lengths[lengths.size - 1] > @stock_length {
    rest = lengths[lengths.size - 1] - @stock_length - 2 * figures.couplings[own]
    lengths[lengths.size - 1] = @stock_length
    lengths.push(rest)
  }

  // One that's too short for its sockets takes what it lacks from the one before.
  var lacking = 0
  for at in reverse 0..lengths.size {
    sockets = Int(at > 0 or @fitting_at(ends[0]) is not none)
      + Int(at < lengths.size - 1 or @fitting_at(ends[1]) is not none)
    left = lengths[at] - lacking
    lengths[at] = max(left, max(sockets * figures.sockets[own], 1))
    lacking = lengths[at] - left
  }

  if lacking == 0 and lengths.all(length => length <= @stock_length) { lengths } else { none }
}

pub fn Drawing.pieces(self) -> List<Line> {
  @links.filter(link => @is_stop(link.low)).map(link => {
    var line = Line { points: [link.low, link.high], axis: link.axis }
    while not @is_stop(line.high()) {
      line.points.push(@next(line.high(), link.axis.forward) else panic("pipe runs on"))
    }

    line
  })
}

// Returns all that's known along an axis: the measurements, and that other pipes have level ends.
fn Drawing.facts(self, axis: Axis) -> List<Tape> {
  level = @links.filter(link => link.axis != axis)
  level.map(link => Tape { low: link.low, high: link.high, axis, length: 0 })
    + @tapes.filter(tape => tape.axis == axis)
}

// Follows what's known from one end, until nothing is new.
pub fn Drawing.length_of(self, line: Line) -> Int? {
  facts = @facts(line.axis)
  var known = Map.of_pairs([(line.low(), 0)])
  loop {
    before = known.size
    for fact in facts {
      if known.get(fact.low) is some(at) { known[fact.high] = at + fact.length }
      if known.get(fact.high) is some(at) { known[fact.low] = at - fact.length }
    }

    if known.size == before { return known.get(line.high()) }
  }
}

// Returns where each fitting and end really is, or none while any piece has no distance.
fn Drawing.real_places(self) -> Map<Id, [Int; 3]>? {
  var measured = List<(Line, Int)>()
  for piece in @pieces() { measured.push((piece, try @length_of(piece))) }

  var found = Map.of(@pieces().first_items(1), piece => (piece.low(), [0, 0, 0]))
  for _ in measured {
    for (piece, length) in measured {
      for (from, to, by) in [
        (piece.low(), piece.high(), length),
        (piece.high(), piece.low(), -length),
      ] {
        var place = found.get(from) else continue
        place[Int(piece.axis)] += by
        found[to] = place
      }
    }
  }

  found
}

// Returns each pair of pieces whose center lines have a common point, other than a fitting that
// they share.
pub fn Drawing.meetings(self) -> List<(Line, Line)> {
  real = @real_places() else return []
  pieces = @pieces()
  var pairs = List<(Line, Line)>()
  for at, one in pieces {
    for other in pieces[at + 1..] {
      // All that they have in common lies between these two corners.
      from = [0, 1, 2].map(axis => max(real[one.low()][axis], real[other.low()][axis]))
      to = [0, 1, 2].map(axis => min(real[one.high()][axis], real[other.high()][axis]))
      is_shared_fitting =
        from == to and one.points.any(point => other.points.has(point) and real[point] == from)
      if [0, 1, 2].all(axis => from[axis] <= to[axis]) and not is_shared_fitting {
        pairs.push((one, other))
      }
    }
  }

  pairs
}

fn Drawing.parts(self, piece: Line) -> List<Line> {
  var parts = List<Line>(), start = 0
  for at in 1..piece.points.size {
    point = piece.points[at]
    if point == piece.high() or @tapes.any(tape => tape.axis == piece.axis and tape.has(point)) {
      parts.push(Line { points: piece.points[start..at + 1], axis: piece.axis })
      start = at
    }
  }

  parts
}

pub fn Tape.has(self, point: Id) -> Bool { @low == point or @high == point }

// Returns the distances that are written on the sketch, or asked for.
pub fn Drawing.dimensions(self) -> List<Line> {
  @pieces().flat_map(piece => {
    parts = @parts(piece)
    has_gap = parts.any(part => @length_of(part) is none)
    if has_gap and @length_of(piece) is not none { List.filled(1, piece) } else { parts }
  })
}

fn Drawing.is_connected(self) -> Bool {
  var reached = Set.of(@places.keys().first_items(1))
  loop {
    before = reached.size
    for link in @links {
      if reached.has(link.low) or reached.has(link.high) { reached.extend([link.low, link.high]) }
    }

    if reached.size == before { return reached.size == @places.size }
  }
}

fn Drawing.has_fitting_for(self, point: Id) -> Bool {
  axes = @axes_at(point)
  if Direction.all.count(way => @next(point, way) is not none) != axes.size { return false }
  if @sizes_at(point) is [one, other, ..] and one != other and not @couplings.has(point) {
    return false
  }

  added = Int(@valves.has(point)) + Int(@couplings.has(point))
  added <= 1 and axes.size <= 3 and Set.of(axes).size <= 2 - added
}

// Pushes points forward until every fact is true and every part has some length. If they're still
// moving after a round for each point, they always will be.
fn Drawing.can_be_laid_out(self, axis: Axis) -> Bool {
  var at_least = List<(Id, Id, Int)>(), place = Map.of(@places.keys(), point => (point, 0))
  for fact in @facts(axis) {
    at_least.extend([(fact.low, fact.high, fact.length), (fact.high, fact.low, -fact.length)])
  }

  for piece in @pieces().filter(piece => piece.axis == axis) {
    for part in @parts(piece) { at_least.push((part.low(), part.high(), 1)) }
  }

  for _ in 0..=@places.size {
    if at_least.all(((from, to, length)) => place[to] >= place[from] + length) { return true }
    for (from, to, length) in at_least { place[to] = max(place[to], place[from] + length) }
  }

  false
}

fn Drawing.can_be_built(self) -> Bool {
  @is_connected()
    and @places.all((point, _) => @has_fitting_for(point))
    and Axis.all.all(axis => @can_be_laid_out(axis))
}

pub data Hand {
  point: Id = 0,
  heading: Direction? = none,
  mark: Id? = none,
  is_after_t: Bool = false,
}

pub data Model {
  drawing: Drawing = Drawing {},
  hand: Hand = Hand {},
  past: List<(Drawing, Hand)> = [],
  future: List<(Drawing, Hand)> = [],
  last_id: Id = 0,
}

fn Model.new_id(edit self) -> Id {
  @last_id += 1
  @last_id
}

// A change that can't be built changes nothing.
fn Model.change(edit self, take drawing: Drawing, hand: Hand) {
  if not drawing.can_be_built() { return }
  if drawing != @drawing {
    @past.push((@drawing, @hand))
    @future.clear()
  }

  (@drawing, @hand) = (drawing, hand)
}

pub fn Model.undo(edit self) {
  earlier = @past.pop() else return
  @future.push((@drawing, @hand))
  (@drawing, @hand) = earlier
}

pub fn Model.redo(edit self) {
  later = @future.pop() else return
  @past.push((@drawing, @hand))
  (@drawing, @hand) = later
}

fn low_and_high(from: Id, to: Id, way: Direction) -> (Id, Id) {
  if is_forward(way) { (from, to) } else { (to, from) }
}

pub fn Model.steer(edit self, way: Direction) {
  if @drawing.next(@hand.point, way) is some(point) {
    @hand = Hand { point, heading: way, mark: @hand.mark }
    return
  }

  point = @new_id()
  var drawing = @drawing, place = @drawing.places[@hand.point]
  place[Int(way.axis)] += if is_forward(way) { 1 } else { -1 }
  drawing.places[point] = place
  (low, high) = low_and_high(@hand.point, point, way)
  size = @drawing.sizes_at(@hand.point).first() else @drawing.first_size
  drawing.links.push(Link { low, high, axis: way.axis, size })
  @change(drawing, Hand { point, heading: way, mark: @hand.mark })
}

pub fn Model.toggle_valve(edit self) {
  var drawing = @drawing
  if drawing.valves.has(@hand.point) {
    drawing.valves.retain(valve => valve != @hand.point)
  } else {
    drawing.valves.add(@hand.point)
  }

  @change(drawing, copy @hand)
}

pub fn Model.toggle_coupling(edit self) {
  var drawing = @drawing
  if drawing.couplings.has(@hand.point) {
    drawing.couplings.retain(coupling => coupling != @hand.point)
  } else {
    drawing.couplings.add(@hand.point)
  }

  @change(drawing, copy @hand)
}

pub fn Model.set_stock_length(edit self, stock_length: Int) {
  @change(Drawing { ..@drawing, stock_length }, copy @hand)
}

pub fn Model.toggle_mark(edit self) {
  @hand.mark = if @hand.mark == @hand.point { none } else { @hand.point }
}

// The point that was drawn first takes over whatever was at the other.
pub fn Model.join(edit self) {
  here = @drawing.places[@hand.point]
  [first, second] =
    @drawing.places.keys().filter(point => @drawing.places[point] == here) else return
  var drawing = @drawing
  drawing.places.retain((point, _) => point != second)
  for edit link in drawing.links {
    if link.low == second { link.low = first }
    if link.high == second { link.high = first }
  }

  for edit tape in drawing.tapes {
    if tape.low == second { tape.low = first }
    if tape.high == second { tape.high = first }
  }

  drawing.tapes.retain(tape => tape.low != tape.high or tape.length != 0)
  if drawing.valves.has(second) { drawing.valves.add(first) }
  drawing.valves.retain(valve => valve != second)
  if drawing.couplings.has(second) { drawing.couplings.add(first) }
  drawing.couplings.retain(coupling => coupling != second)
  mark = @hand.mark.map(mark => if mark == second { first } else { mark })
  @change(drawing, Hand { ..@hand, point: first, mark })
}

// Returns the neighbor that the pen came from, or an end's only neighbor.
fn Model.behind(self) -> Id? {
  if Direction.all.filter_map(way => @drawing.next(@hand.point, way)) is [only] { return only }
  @drawing.next(@hand.point, (try @hand.heading).opposite)
}

pub fn Model.erase_step(edit self) {
  (here, behind) = (@hand.point, @behind() else return)
  var drawing = @drawing, point = behind
  drawing.links.retain(link => Set.of([link.low, link.high]) != Set.of([here, behind]))
  if [here, behind].first_where(end => drawing.axes_at(end).is_empty()) is some(end) {
    drawing.places.retain((other, _) => other != end)
    drawing.valves.retain(valve => valve != end)
    drawing.couplings.retain(coupling => coupling != end)
    drawing.tapes.retain(tape => not tape.has(end))
    if end == behind { point = here }
  }

  if drawing.links.is_empty() { drawing.first_size = @drawing.links[0].size }
  mark = if @hand.mark is some(held) and drawing.places.has(held) { @hand.mark } else { none }
  @change(drawing, Hand { point, mark })
}

fn Model.line_at_pen(self) -> Line? {
  behind = @behind() else @hand.point
  lines = @drawing.dimensions()
  copy try lines.first_where(line => line.points.has(@hand.point) and line.points.has(behind))
}

// After t, a distance that lies along one piece picks that piece, at the part that ends at the pen.
pub fn Model.highlighted(self) -> Line? {
  if @hand.is_after_t and @hand.mark is some(mark) {
    for piece in @drawing.pieces() {
      (some(from), some(to)) =
        (piece.points.find(mark), piece.points.find(@hand.point)) else continue
      if from == to { continue }
      beside = piece.points[to + (from - to).sign()]
      lines = @drawing.dimensions()
      return copy try lines.first_where(
        line => line.points.has(@hand.point) and line.points.has(beside)
      )
    }
  }

  @line_at_pen()
}

pub fn Model.resize(edit self, by: Int) {
  line = @highlighted() else return
  size = Bore.all.get(Int(@drawing.size_of(line)) + by) else return
  section = @drawing.section_of(line)
  var drawing = @drawing
  for edit link in drawing.links {
    if section.has(link) { link.size = size }
  }

  @change(drawing, copy @hand)
}

// Slides all that's beyond the start of the highlighted pipe one step further, and fills the gaps.
pub fn Model.stretch(edit self) {
  line = @highlighted() else return
  axis = Int(line.axis)
  level = @drawing.places[line.low()][axis]
  var drawing = @drawing
  for point, place in @drawing.places {
    if place[axis] > level { drawing.places[point][axis] += 1 }
  }

  for at, link in copy @drawing.links {
    var place = drawing.places[link.low]
    if drawing.places[link.high][axis] - place[axis] < 2 { continue }
    middle = @new_id()
    place[axis] += 1
    drawing.places[middle] = place
    drawing.links[at].high = middle
    drawing.links.push(Link { ..link, low: middle })
  }

  @change(drawing, copy @hand)
}

// Returns the two points that a typed distance would lie between.
fn Model.ends(self) -> (Id, Id)? {
  if @hand.mark is some(mark) and mark != @hand.point { return (mark, @hand.point) }
  line = try @line_at_pen()
  (line.low(), line.high())
}

fn Drawing.straight_way(self, from: Id, to: Id) -> Direction? {
  for way in Direction.all {
    var point = from
    while @next(point, way) is some(next) {
      if next == to { return way }
      point = next
    }
  }

  none
}

// Returns whether a typed distance would be followed by the question of which way it runs.
pub fn Model.asks_which_way(self) -> Bool {
  @ends() is some((from, to)) and @drawing.straight_way(from, to) is none
}

pub fn Model.measure(edit self, length: Int, if_asked: Direction) {
  (from, to) = @ends() else return
  way = @drawing.straight_way(from, to) else if_asked
  ((low, high), axis) = (low_and_high(from, to, way), way.axis)
  var drawing = @drawing
  drawing.tapes.retain(tape => not (tape.axis == axis and tape.has(from) and tape.has(to)))
  drawing.tapes.push(Tape { low, high, axis, length })
  @change(drawing, Hand { ..@hand, mark: none })
}

// Returns whether accepting a distance would cost her one that she typed before.
pub fn Model.asks_to_replace(self, length: Int, if_asked: Direction) -> Bool {
  var accepted = Model { drawing: @drawing, hand: @hand }
  accepted.measure(length, if_asked)
  @drawing.tapes.any(
    tape => not accepted.drawing.tapes.has(tape) and (tape.length != 0 or length != 0)
  )
}

pub fn Model.erase_measurements(edit self) {
  (from, to) = @ends() else return
  var drawing = @drawing
  drawing.tapes.retain(tape => not (tape.has(from) and tape.has(to)))
  if drawing != @drawing { @change(drawing, Hand { ..@hand, mark: none }) }
}

pub fn Model.next_question(edit self) {
  questions = @drawing.dimensions().filter(line => @drawing.length_of(line) is none)
  at_pen = @line_at_pen()
  at = questions.find_where(line => at_pen == line) else -1
  line = questions.get(at + 1) else questions.first() else return
  @hand = Hand { point: line.high(), heading: line.axis.forward }
}

pub fn Model.next_measurement(edit self) {
  pairs = Set.of(@drawing.tapes.map(tape => (tape.low, tape.high))).keys()
  at = pairs.find_where(((low, high)) => @hand.mark == low and @hand.point == high) else -1
  (mark, point) = pairs.get(at + 1) else pairs.first() else return
  @hand = Hand { point, mark, is_after_t: true }
}

// The program numbers its points in the order they were drawn, with no gaps.
pub fn Drawing.number(self, point: Id) -> Int {
  @places.keys().find(point) else panic("the point is in the drawing")
}
