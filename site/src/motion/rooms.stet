// How far a tied loop's room may stray. That's measured from when it was tied, so that small
// changes can't add up, and the room stays within a tenth.
import ../rules/grips { Grip }

// A snug loop swells until it has strayed by one part in this many.
const swelling_parts = 15

// The neck and the tail may shift a loop's crossing, until it has strayed by one part in this many.
const bending_parts = 25

// The room that each grip had when it was tied.
pub type Rooms { tied: List<Int> }

pub fn Rooms.new(held: [Grip]) -> Rooms { Rooms { tied: held.map(grip => Int(grip.noose.room)) } }

pub fn Rooms.may_swell_from(self, room: Int) -> Bool { @is_near(room, swelling_parts) }

pub fn Rooms.may_bend_to(self, room: Int) -> Bool { @is_near(room, bending_parts) }

fn Rooms.is_near(self, room: Int, parts: Int) -> Bool {
  @tied.any(tied => parts * (room - tied).abs() <= tied)
}
