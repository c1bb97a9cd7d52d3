// A plain cash book, written from NOTES.md, for the real one to be compared with. It goes by the
// lines' hours, never sorts them, and calls none of the program's arithmetic.
import ../share/kinds { Kind }

// There are few hours, so that lines often share one. March begins at `first_of_march`.
pub type Hour = Int where 0 <= it <= 11
pub const first_of_march = 5

pub type Worker = ann | bo | cy

pub data Jotting { at: Hour, kind: Kind, cents: u8, crew: List<Worker> = [] }

// `first_page` is how long the history was when this count's first version was written, and
// `number` is how many lines were written before this one.
pub data Written {
  jotting: Jotting,
  first_page: Int?,
  number: Int,
  stands: Bool = true,
  replaced_by: Int? = none,
}

// What stood in the book after a change, and the hour in which that was made.
pub data Page { hour: Hour, standing: List<Jotting> }

// A stretch as it was settled. `start` and `end` are the numbers of its counts.
pub data Covered { until: Hour, start: Int, end: Int, difference: Int }

// A write-off covers one stretch, and a miscount two.
pub data ModelSettlement { covers: List<Covered>, fate: ModelFate = :stands }
pub type ModelFate = stands | lapsed | undone

pub data Model {
  settlements: List<ModelSettlement> = [],
  lines: List<Written> = [],
  history: List<Page> = [],
  hour: Hour = 9,
  open_from: Hour = 0,
}

pub data ModelStretch {
  since: Hour,
  until: Hour,
  was: Int,
  difference: Int,
  crew: List<Worker>,
  is_changed: Bool,
  is_settled: Bool,
  miscounted: Int,
}

// ## Changes, which return false if they're refused

pub fn Model.add(edit self, jotting: Jotting) -> Bool {
  if not @accepts(jotting, replacing: none) { return false }
  @write(jotting, none)
  true
}

pub fn Model.correct(edit self, index: Int, jotting: Jotting) -> Bool {
  if not @may_change(index) or jotting == @lines[index].jotting { return false }
  if not @accepts(jotting, replacing: index) { return false }
  @lines[index].stands = false
  @lines[index].replaced_by = @lines.size
  @write(jotting, @lines[index].first_page)
  true
}

pub fn Model.strike_out(edit self, index: Int) -> Bool {
  if not @may_change(index) { return false }
  @lines[index].stands = false
  @turn_page()
  true
}

fn Model.may_change(self, index: Int) -> Bool {
  @lines[index].stands and @lines[index].jotting.at >= @open_from
}

fn Model.accepts(self, jotting: Jotting, replacing: Int?) -> Bool {
  if not (@open_from <= jotting.at <= @hour) { return false }
  if jotting.kind is not :count { return jotting.cents > 0 }
  for i, line in @lines {
    is_count_then = line.jotting.kind is :count and line.jotting.at == jotting.at
    if is_count_then and line.stands and i != replacing { return false }
  }

  true
}

fn Model.write(edit self, jotting: Jotting, inherited_page: Int?) {
  var first_page = inherited_page
  if jotting.kind is :count and first_page is none { first_page = @history.size }
  @lines.push(Written { jotting, first_page, number: @lines.size })
  @turn_page()
}

fn Model.turn_page(edit self) {
  @history.push(Page { hour: @hour, standing: @standing() })
  for i in 0..@settlements.size {
    has_changed = @settlements[i].covers.any(it => @as_covered(it.until) != it)
    if has_changed and @settlements[i].fate is :stands { @settlements[i].fate = :lapsed }
  }
}

// These take the hours at which the stretches end.
pub fn Model.write_off(edit self, untils: [Hour]) -> Bool {
  covers = @to_settle(untils) else return false
  for covered in covers { @settlements.push(ModelSettlement { covers: [covered] }) }
  true
}

pub fn Model.miscount(edit self, untils: [Hour]) -> Bool {
  covers = @to_settle(untils.sorted()) else return false
  if covers.size != 2 or covers[0].end != covers[1].start { return false }
  if covers[0].difference * covers[1].difference > 0 { return false }
  @settlements.push(ModelSettlement { covers })
  true
}

pub fn Model.undo(edit self, index: Int) -> Bool {
  if @settlements[index].fate is not :stands { return false }
  if @settlements[index].covers.any(it => it.until < @open_from) { return false }
  @settlements[index].fate = :undone
  true
}

fn Model.to_settle(self, untils: [Hour]) -> List<Covered>? {
  if untils.is_empty() or Set.of(untils).size < untils.size { return none }
  if untils.any(it => it < first_of_march) and untils.any(it => it >= first_of_march) {
    return none
  }

  if untils.any(it => it < @open_from or @settlement_until(it) is not none) { return none }
  covers = untils.filter_map(it => @as_covered(it)).filter(it => it.difference != 0)
  if covers.size == untils.size { covers } else { none }
}

fn Model.as_covered(self, until: Hour) -> Covered? {
  (start, end) = (try @count_at((try @count_before(until)).at), try @count_at(until))
  found = Int(end.jotting.cents) - start.jotting.cents
  difference = found - moved(@standing(), start.jotting.at, until)
  Covered { until, start: start.number, end: end.number, difference }
}

fn Model.settlement_until(self, until: Hour) -> ModelSettlement? {
  @settlements.first_where(it => it.fate is :stands and it.covers.any(one => one.until == until))
}

fn Model.count_at(self, hour: Hour) -> Written? {
  @lines.first_where(it => it.stands and it.jotting.kind is :count and it.jotting.at == hour)
}

// ## Figures

pub fn Model.standing(self) -> List<Jotting> {
  @lines.filter(it => it.stands).map(it => copy it.jotting)
}

fn moved(jottings: [Jotting], after: Int, through: Int) -> Int {
  jottings.filter(it => after < it.at <= through).sum(it => match it.kind {
    :takings | :float_added => Int(it.cents)
    :payout(_) | :banked => -Int(it.cents)
    :count => 0
  })
}

pub fn Model.count_before(self, hour: Int) -> Jotting? {
  @standing().filter(it => it.kind is :count and it.at < hour).max_by(it => it.at)
}

// What should be in the drawer as an hour begins.
pub fn Model.held_before(self, hour: Int) -> Int {
  count = @count_before(hour)
  Int(count?.cents else 0) + moved(@standing(), count?.at else -1, hour - 1)
}

// It's none unless the book's first count is in these hours.
pub fn Model.opening_float(self, start: Int, end: Int) -> Int? {
  first = try @standing().filter(it => it.kind is :count).min_by(it => it.at)
  if not (start <= first.at < end) { return none }
  Int(first.cents) - moved(@standing(), start - 1, first.at)
}

// Returns the stretch that ends at an hour, if there is one.
pub fn Model.stretch_until(self, until: Hour) -> ModelStretch? {
  end = try @count_at(until)
  start = try @count_before(until)
  found = Int(end.jotting.cents) - start.cents

  // A count is made once it has been written and its hour has come.
  page = max(page_of(end), @history.find_last_where(it => it.hour < until) else 0)
  amounts = (@settlement_until(until)?.covers else []).map(it => it.difference.abs())
  ModelStretch {
    since: start.at,
    until,
    was: found - moved(@history[page].standing, start.at, until),
    difference: found - moved(@standing(), start.at, until),
    crew: Worker.all.filter(worker => {
      @lines.any(line => line.jotting.crew.has(worker) and @names_crew(line, start.at, until))
    }),
    is_changed: @is_changed_afterwards(try @count_at(start.at), end),
    is_settled: not amounts.is_empty(),
    miscounted: if amounts.size == 2 { min(amounts[0], amounts[1]) } else { 0 },
  }
}

fn page_of(count: Written) -> Int { count.first_page else panic("it's a count") }

// Whether those who are named on a count were on duty for a stretch. A count that's corrected into
// another count has handed its names on, wherever that's dated.
fn Model.names_crew(self, count: Written, since: Hour, until: Hour) -> Bool {
  if not (since < count.jotting.at <= until) { return false }
  next = count.replaced_by else return true
  @lines[next].jotting.kind is not :count
}

fn Model.is_changed_afterwards(self, start: Written, end: Written) -> Bool {
  counts = @lines.filter(it => it.jotting.kind is :count)
  [start, end].any(count => {
    @lines.any(it => it.replaced_by == count.number)
      or counts.any(it => it.jotting.at > count.jotting.at and it.number < count.number)
  }) or counts.any(it => not it.stands and start.jotting.at <= it.jotting.at <= end.jotting.at)
}
