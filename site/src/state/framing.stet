// Whether the picture centers the chosen part or takes in the whole job, and how far it's spread.
import ./repair
import ./walk

// How far apart the picture's parts are, in percent.
pub var spread = 100

var wants_whole_job = false
pub live shows_whole_job = @wants_whole_job and repair.has_job and walk.stop is none

pub fn show_whole_job() { (@wants_whole_job, @spread) = (true, 100) }
pub fn center_chosen() { @wants_whole_job = false }

pub fn set_spread(percent: Int) { @spread = percent }
