// Reads every joint of a tower under one lean and wind.
import ./bed { Bed, State }
import ./conditions { Conditions }
import ./pressure { Contact, pressure_on }
import ./survey { Joint }
import ./tower { Level }

// What's wrong with a joint, or with one piece on it, from the best to the worst.
pub type Trouble = sound | opening | crushing | tipping

table trouble_for(state: State, is_crushing: Bool) -> Trouble {
  :outside | _     => :tipping
  _        | true  => :crushing
  :opening | false => :opening
  :closed  | false => :sound
}

pub data PartReading {
  bed: Bed,
  state: State,
  force_at: F64,
  core_used: F64,
  contacts: List<Contact>,
}

// `force_at` is for the combined force of all that's above the joint.
pub data Reading { joint: Joint, state: State, force_at: F64, parts: List<PartReading> }

// There's a reading for each level, from the ground up.
pub data Findings { conditions: Conditions, readings: List<Reading> }

pub fn findings_for(joints: [Joint], conditions: Conditions) -> Findings {
  claim result.readings.size == joints.size
  claim every level, reading in result.readings {
    reading.joint == joints[level] and reading.state == joints[level].state(conditions)
  }

  Findings { conditions, readings: joints.map(joint => read_joint(joint, conditions)) }
}

fn read_joint(joint: Joint, conditions: Conditions) -> Reading {
  Reading {
    joint,
    state: joint.state(conditions),
    force_at: joint.whole.force_at(conditions),
    parts: joint.parts.map(bed => read_part(bed, conditions)),
  }
}

fn read_part(bed: Bed, conditions: Conditions) -> PartReading {
  PartReading {
    bed,
    state: bed.state(conditions),
    force_at: bed.force_at(conditions),
    core_used: bed.core_used(conditions),
    contacts: pressure_on(bed, conditions),
  }
}

pub fn PartReading.open_width(self) -> F64 { @contacts.sum(contact => contact.open().width()) }

// The contact that's nearest to crushing. There's none if the force is outside the stone.
pub fn PartReading.most_stressed(self) -> Contact? {
  @contacts.max_by(contact => contact.strength_used())
}

fn PartReading.is_crushing(self) -> Bool { @contacts.any(contact => contact.strength_used() > 1.0) }

// The most of a contact's strength that's used, among those that crush.
fn PartReading.overload(self) -> F64 {
  @contacts.map(contact => contact.strength_used()).filter(used => used > 1.0).max() else 0.0
}

fn PartReading.trouble(self) -> Trouble { trouble_for(@state, @is_crushing()) }

// The trouble comes first. Crushing is then measured by the pressure, and the rest by the core.
fn PartReading.severity(self) -> (Int, F64) {
  trouble = @trouble()
  (Int(trouble), if trouble == :crushing { @overload() } else { @core_used })
}

pub fn Reading.level(self) -> Level { @joint.level() }

pub fn Reading.worst_part(self) -> read PartReading {
  @parts.max_by(part => part.severity()) else panic("a joint has a part")
}

pub fn Reading.core_used(self) -> F64 {
  @parts.map(part => part.core_used).max() else panic("a joint has a part")
}

// There's none if the force is outside the stone.
pub fn Reading.strength_used(self) -> F64? {
  if @state == :outside { return none }
  @parts.filter_map(part => part.most_stressed()?.strength_used()).max()
}

pub fn Reading.is_crushing(self) -> Bool { @parts.any(part => part.is_crushing()) }

pub fn Reading.trouble(self) -> Trouble { trouble_for(@state, @is_crushing()) }

fn Reading.severity(self) -> (Int, F64) { (Int(@trouble()), @worst_part().severity().1) }

pub fn Findings.base(self) -> read Reading { @readings[0] }

pub fn Findings.count(self, state: State) -> Int {
  @readings.count(reading => reading.state == state)
}

pub fn Findings.crushing_count(self) -> Int { @readings.count(reading => reading.is_crushing()) }

// There's none if any force is outside the stone.
pub fn Findings.strength_used(self) -> F64? {
  if @count(:outside) > 0 { return none }
  @readings.filter_map(reading => reading.strength_used()).max()
}

pub fn Findings.worst(self) -> read Reading {
  @readings.max_by(reading => reading.severity()) else panic("a standing tower has a joint")
}
