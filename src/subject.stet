// Which of a roll's cloth is being planned, and how much of it is worth keeping.
import ./roll { Roll, Uncut }
import ./units { Length }

// `offcut` is an offcut's cut number, or none for the cloth that's still on the roll. Neither has a
// sound length scrapped that's as long as the shortest offcut.
pub data Subject { offcut: Int? = none, shortest_offcut_cm: Length? = none }

pub fn Subject.uncut(self, roll: Roll) -> Uncut { roll.uncut(@offcut) }

pub fn Subject.can_grow(self, roll: Roll) -> Bool { @offcut is none and roll.can_grow() }

// An offcut can't be set aside from another offcut.
pub fn Subject.may_set_aside(self) -> Bool { @offcut is none and @shortest_offcut_cm is not none }
