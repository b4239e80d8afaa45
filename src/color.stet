// The colors of lights.

pub data Color { red: u8, green: u8, blue: u8 }

// What a layer has at one light: a color, or none where it's see-through. Black is a color, and
// hides what's beneath it.
pub type Ink = Color?

pub const black: Color = Color { red: 0, green: 0, blue: 0 }
