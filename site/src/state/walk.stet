// A walk through the job, one stop at a time.
import ../rules/stop { Stop, stop_at, stop_count }
import ./repair

var wanted_number: Int? = none
pub var is_playing = false

// This is none unless someone is walking. Another tab's edit may have taken the wanted stop away.
pub live stop: Stop? = if @wanted_number is some(wanted) {
  stop_at(repair.job, wanted)
} else {
  none
}

pub live number = @stop?.number
pub live size = stop_count(repair.job)

// This pauses the walk, and stays where it is if there's no such stop.
pub fn go_to(wanted: Int) {
  @is_playing = false
  if 0 <= wanted < @size { @wanted_number = wanted }
}

pub fn move_by(count: Int) { go_to((@number else -1) + count) }

pub fn end() { (@wanted_number, @is_playing) = (none, false) }

pub fn play_or_pause() {
  if @number is none or @number == @size - 1 { go_to(0) }
  @is_playing = not @is_playing and repair.has_job
}

task play {
  run while @is_playing

  loop {
    await sleep(1.8s)
    next = (@number else return) + 1
    @wanted_number = next
    @is_playing = next < @size - 1
  }
}
