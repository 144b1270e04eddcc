// Reads every joint of a tower under one lean and wind, in each position of the bells.
import ./bed { Bed, Position, State }
import ./conditions { Conditions }
import ./pressure { Contact, is_crushed, is_crushed_in, pressure_on }
import ./survey { Joint }
import ./tower { Column, Level }

// What's wrong with a joint, or with one piece on it, from the best to the worst.
pub type Trouble = sound | opening | crushing | tipping

table trouble_for(state: State, is_crushing: Bool) -> Trouble {
  :outside | _     => :tipping
  _        | true  => :crushing
  :opening | false => :opening
  :closed  | false => :sound
}

pub type PieceReading {
  pub readonly bed: Bed,
  pub readonly position: Position,
  pub readonly state: State,
  pub readonly force_at: F64,
  pub readonly core_used: F64,
  pub readonly contacts: List<Contact>,
}
  // A figure that wasn't a number would be passed over in the search for the worst.
  claim @core_used >= 0.0

// A joint in one position. `force_at` is for the combined force of all that's above it.
pub type Stance {
  pub readonly position: Position,
  pub readonly state: State,
  pub readonly force_at: F64,
  pub readonly pieces: List<PieceReading>,

  // The pieces taken as one, if the combined force is outside the stone and none of their own is.
  // That can happen since each takes the full wind, while the combined force has it only once.
  pub readonly together: PieceReading?,
}
  claim every piece in @pieces { piece.position == @position }
  claim if @together is some(whole) { whole.position == @position and whole.state == :outside }

  // Whatever is wrong with the joint is wrong with something that can be drawn.
  claim (@state == :outside)
    == (@together is not none or any piece in @pieces { piece.state == :outside })
  claim (@state == :closed)
    == (@together is none and every piece in @pieces { piece.state == :closed })

// The first stance is at rest. It's the only one if no bell rings above the joint.
pub type Reading {
  pub readonly joint: Joint,
  pub readonly state: State,
  pub readonly stances: List<Stance>,
}
  claim @stances.size == (if @joint.is_pushed_by_bells() { 3 } else { 1 })
  claim every at, stance in @stances { Int(stance.position) == at and is_stance_of(@joint, stance) }

  // A joint takes its worst state.
  claim (@state == :outside) == any stance in @stances { stance.state == :outside }
  claim (@state == :closed) == every stance in @stances { stance.state == :closed }

pub spec fn is_stance_of(joint: Joint, stance: Stance) -> Bool {
  stance.pieces.size == joint.pieces.size
    and (every at, piece in stance.pieces { piece.bed == joint.pieces[at] })
    and if stance.together is some(whole) { whole.bed == joint.whole }
}

// There's a reading for each level, from the ground up.
pub type Findings { pub readonly conditions: Conditions, pub readonly readings: List<Reading> }
  claim every reading in @readings { is_read_under(@conditions, reading) }

pub spec fn is_read_under(conditions: Conditions, reading: Reading) -> Bool {
  reading.state == reading.joint.state(conditions)
    and reading.is_crushing() == (any bed in reading.joint.pieces { is_crushed(bed, conditions) })
    and every stance in reading.stances { is_judged_under(conditions, reading.joint, stance) }
}

pub spec fn is_judged_under(conditions: Conditions, joint: Joint, stance: Stance) -> Bool {
  stance.state == joint.state_in(conditions, stance.position) and every piece in stance.pieces {
    piece.state == piece.bed.state_in(conditions, stance.position)
      and piece.is_crushing() == is_crushed_in(piece.bed, conditions, stance.position)
  }
}

pub fn findings_for(joints: [Joint], conditions: Conditions) -> Findings {
  claim result.conditions == conditions and result.readings.size == joints.size
  claim every level, reading in result.readings {
    reading.joint == joints[level] and reading.state == joints[level].state(conditions)
  }

  Findings { conditions, readings: joints.map(joint => read_joint(joint, conditions)) }
}

// The same joints at the same lean, once the wind has dropped.
pub fn Findings.in_still_air(self) -> Findings {
  claim result.conditions == Conditions { lean: @conditions.lean, wind: 0 }
  claim result.readings.size == @readings.size
  claim every level, reading in result.readings { reading.joint == @readings[level].joint }

  calm = Conditions { ..@conditions, wind: 0 }
  Findings { conditions: calm, readings: @readings.map(reading => read_joint(reading.joint, calm)) }
}

fn read_joint(joint: Joint, conditions: Conditions) -> Reading {
  claim result.joint == joint and is_read_under(conditions, result)

  var stances: List<Stance> = [read_stance(joint, conditions, :rest)]
  if joint.is_pushed_by_bells() {
    stances.push(read_stance(joint, conditions, :right))
    stances.push(read_stance(joint, conditions, :left))
  }

  proof crushes_in_some_stance(joint, conditions, stances)
  Reading { joint, state: joint.state(conditions), stances }
}

proof fn crushes_in_some_stance(joint: Joint, conditions: Conditions, stances: [Stance]) {
  require stances.size == (if joint.is_pushed_by_bells() { 3 } else { 1 })
  require every at, stance in stances {
    Int(stance.position) == at
      and is_stance_of(joint, stance)
      and is_judged_under(conditions, joint, stance)
  }

  claim (any stance in stances { stance.is_crushing() })
    == any bed in joint.pieces { is_crushed(bed, conditions) }

  prove every at, bed in joint.pieces {
    is_crushed(bed, conditions) == any stance in stances { stance.pieces[at].is_crushing() }
  } by {
    prove stances[0].pieces[at].is_crushing() == is_crushed_in(bed, conditions, :rest)
    if joint.is_pushed_by_bells() {
      prove stances[1].pieces[at].is_crushing() == is_crushed_in(bed, conditions, :right)
      prove stances[2].pieces[at].is_crushing() == is_crushed_in(bed, conditions, :left)
    }
  }
}

fn read_stance(joint: Joint, conditions: Conditions, position: Position) -> Stance {
  claim result.position == position and is_stance_of(joint, result)
  claim is_judged_under(conditions, joint, result)

  state = joint.state_in(conditions, position)
  pieces = joint.pieces.map(bed => read_piece(bed, conditions, position))
  tips_only_as_one = state == :outside and pieces.all(piece => piece.state != :outside)
  together = if tips_only_as_one {
    some(read_piece(joint.whole, conditions, position))
  } else {
    none
  }

  Stance { position, state, force_at: joint.whole.force_at(conditions, position), pieces, together }
}

fn read_piece(bed: Bed, conditions: Conditions, position: Position) -> PieceReading {
  claim result.bed == bed
    and result.position == position
    and result.state == bed.state_in(conditions, position)
  claim result.is_crushing() == is_crushed_in(bed, conditions, position)

  PieceReading {
    bed,
    position,
    state: bed.state_in(conditions, position),
    force_at: bed.force_at(conditions, position),
    core_used: bed.core_used(conditions, position),
    contacts: pressure_on(bed, conditions, position),
  }
}

pub fn PieceReading.open_width(self) -> F64 { @contacts.sum(contact => contact.open().width()) }

// The contact that's nearest to crushing. There's none if the force is outside the stone.
pub fn PieceReading.most_stressed(self) -> Contact? {
  @contacts.max_by(contact => contact.strength_used())
}

pub fn PieceReading.is_crushing(self) -> Bool {
  @contacts.any(contact => contact.strength_used() > 1.0)
}

// The most of a contact's strength that's used, among those that crush.
fn PieceReading.overload(self) -> F64 {
  claim result >= 0.0

  @contacts.map(contact => contact.strength_used()).filter(used => used > 1.0).max() else 0.0
}

pub fn PieceReading.trouble(self) -> Trouble { trouble_for(@state, @is_crushing()) }

// The trouble comes first. Crushing is then measured by the pressure, and the rest by the core.
fn PieceReading.severity(self) -> (Int, F64) {
  claim result.0 == Int(@trouble()) and result.1 >= 0.0

  trouble = @trouble()
  (Int(trouble), if trouble == :crushing { @overload() } else { @core_used })
}

fn Stance.worst_piece(self) -> read PieceReading {
  claim result.trouble() == @trouble()
  claim if @together is some(whole) {
    identical(whole, result)
  } else {
    any piece in @pieces { identical(piece, result) }
  }

  claim every piece in @pieces { Int(piece.trouble()) <= Int(result.trouble()) }

  if @together is some(whole) { return whole }
  @pieces.max_by(piece => piece.severity()) else panic("a joint has a piece")
}

fn Stance.core_used(self) -> F64 {
  highest = @pieces.map(piece => piece.core_used).max() else panic("a joint has a piece")
  max(highest, @together?.core_used else 0.0)
}

fn Stance.strength_used(self) -> F64? {
  @pieces.filter_map(piece => piece.most_stressed()?.strength_used()).max()
}

pub fn Stance.is_crushing(self) -> Bool { @pieces.any(piece => piece.is_crushing()) }

pub fn Stance.trouble(self) -> Trouble { trouble_for(@state, @is_crushing()) }

fn Stance.severity(self) -> (Int, F64) {
  claim result.0 == Int(@trouble()) and result.1 >= 0.0

  @worst_piece().severity()
}

pub fn Reading.level(self) -> Level { @joint.level() }

pub fn Reading.stance(self, position: Position) -> read Stance {
  @stances[if @stances.size == 1 { 0 } else { Int(position) }]
}

// Mirror images tie, but rounding leaves their figures up to this share apart.
const rounding = 1e-9

// The worst piece, in the worst position.
pub fn Reading.worst_piece(self) -> read PieceReading {
  // The figures that are shown for a joint always account for what's said of it.
  claim result.trouble() == @trouble()
  claim any stance in @stances { identical(stance.worst_piece(), result) }
  claim every stance in @stances {
    every piece in stance.pieces { Int(piece.trouble()) <= Int(result.trouble()) }
  }

  (trouble, figure) = @severity()
  worst = @stances.find_where(stance => {
    own = stance.severity()
    own.0 == trouble and own.1 >= figure * (1.0 - rounding)
  })

  @stances[worst else panic("one position is the worst")].worst_piece()
}

pub fn Reading.core_used(self) -> F64 {
  @stances.map(stance => stance.core_used()).max() else panic("a joint has a position")
}

// There's none if the force is outside the stone.
pub fn Reading.strength_used(self) -> F64? {
  if @state == :outside { return none }
  @stances.filter_map(stance => stance.strength_used()).max()
}

// Each contact, in the position that presses it hardest.
pub fn Reading.hardest_pressed(self) -> List<Contact> {
  var hardest = Map<Column, Contact>()
  for stance in @stances {
    for piece in stance.pieces {
      for contact in piece.contacts {
        if hardest.get(contact.column) is some(other) and other.peak() >= contact.peak() {
          continue
        }

        hardest[contact.column] = contact
      }
    }
  }

  hardest.values()
}

// The worst state of one of the joint's pieces, which are counted from the left.
pub fn Reading.state_of(self, index: Int) -> State {
  @stances.map(stance => stance.pieces[index].state).max_by(state => Int(state))
    else panic("a joint has a position")
}

pub fn Reading.is_crushing(self) -> Bool { @stances.any(stance => stance.is_crushing()) }

pub fn Reading.trouble(self) -> Trouble {
  claim (result == :tipping) == (@state == :outside)
  claim (result == :crushing) == (@state != :outside and @is_crushing())
  claim (result == :sound) == (@state == :closed and not @is_crushing())
  claim every stance in @stances { Int(stance.trouble()) <= Int(result) }
  claim any stance in @stances { stance.trouble() == result }

  trouble_for(@state, @is_crushing())
}

fn Reading.severity(self) -> (Int, F64) {
  claim result.0 == Int(@trouble()) and result.1 >= 0.0

  @stances.map(stance => stance.severity()).max() else panic("a joint has a position")
}

pub fn Findings.base(self) -> read Reading { @readings[0] }

pub fn Findings.count(self, state: State) -> Int {
  claim result == @readings.count(reading => reading.joint.state(@conditions) == state)

  @readings.count(reading => reading.state == state)
}

pub fn Findings.crushing_count(self) -> Int {
  claim result == @readings.count(reading => any stance in reading.stances {
    any piece in stance.pieces {
      any contact in piece.contacts { contact.strength_used() > 1.0 }
    }
  })

  @readings.count(reading => reading.is_crushing())
}

// There's none if any force is outside the stone.
pub fn Findings.strength_used(self) -> F64? {
  if @count(:outside) > 0 { return none }
  @readings.filter_map(reading => reading.strength_used()).max()
}

pub fn Findings.worst(self) -> read Reading {
  claim any reading in @readings { identical(reading, result) }
  claim every reading in @readings { Int(reading.trouble()) <= Int(result.trouble()) }

  @readings.max_by(reading => reading.severity()) else panic("a standing tower has a joint")
}
