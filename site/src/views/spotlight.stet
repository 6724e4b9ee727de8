// The section that the pointer is on in the list, which the map picks out.
import ../desk

var section_id: Int? = none

// A row that's removed from under the pointer never hears it leave.
live is_on = desk.plan.sections.any(section => section.id == @section_id)

pub fn aim(id: Int?) { @section_id = id }

pub fn dims(id: Int) -> Bool { @is_on and @section_id != id }
