// Decides which pointers count. The first one down has the gesture, except that a pen comes first:
// a finger that meets one is taken for part of a resting hand until it lifts.

pub type Role =
  // There's no gesture, so the pointer may begin one.
  | free
  // The gesture is this pointer's.
  | holding
  // The gesture is another pointer's.
  | waiting
  // It's part of a resting hand, so it counts for nothing.
  | resting

// The pen and the fingers that are touching the stage, by their pointers' ids. Only the latest pen
// is kept, so a lift that was never reported can't shut fingers out for good.
pub type Contacts { pen: Int? = none, heeded: List<Int> = [], resting: List<Int> = [] }

pub fn Contacts.new() -> Contacts { Contacts {} }

// `holder` is the pointer that began the gesture, if there is one.
pub fn Contacts.role_of(self, id: Int, holder: Int?) -> Role {
  if @resting.has(id) { return :resting }
  if holder is none { :free } else if holder == id { :holding } else { :waiting }
}

pub fn Contacts.has_pen_or_resting_finger(self) -> Bool {
  @pen is not none or not @resting.is_empty()
}

pub fn Contacts.land_pen(edit self, id: Int, is_on_floor: Bool) {
  @pen = id
  if is_on_floor { @resting.append(replace(edit @heeded, [])) }
}

pub fn Contacts.land_finger(edit self, id: Int) {
  @lift(id)
  if @pen is none { @heeded.push(id) } else { @resting.push(id) }
}

pub fn Contacts.lift(edit self, id: Int) {
  if @pen == id { @pen = none }
  @heeded.retain(other => other != id)
  @resting.retain(other => other != id)
}
