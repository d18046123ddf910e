// What the person has already found out, and so needs no hint for.

pub var has_tapped_ground = false
pub var has_surveyed = false

pub fn note_tap_on_ground() { @has_tapped_ground = true }

pub fn note_survey() { @has_surveyed = true }
