// Where the sun is. Nothing here can touch the mirrors.
import ./motion
import ./plane { Point }
import ./sun { Time, dawn, dusk, noon }

// A hand can't hit noon to the minute, so the sun settles there from this many minutes away.
const pull_of_noon = 5

pub var time: Time = noon
pub live is_noon = @time == noon
pub live is_day_passing = pass_day.running

pub fn set(to: Time) {
  stop()
  @time = to
}

pub fn pull_toward(place: Point) {
  toward = sun.time_toward(place)
  set(if (toward - noon).abs() <= pull_of_noon { noon } else { toward })
}

pub fn stop() {
  pass_day.stop()
  glide_to_noon.stop()
}

pub fn return_to_noon() {
  stop()
  if motion.is_wanted() { glide_to_noon() } else { @time = noon }
}

pub fn play_day() {
  stop()
  pass_day()
}

action glide_to_noon() {
  restart if running

  await glide(noon, 1.1)
}

// The sun goes on to dusk, rises again, and stops at the next noon.
action pass_day() {
  restart if running

  if @time >= noon {
    await glide(dusk, 7.0)
    @time = dawn
  }

  await glide(noon, 7.0)
}

// It's slowest near noon, where a few minutes change the picture most.
fn glide(to: Time, seconds: F64) {
  from = @time
  var watch = await motion.start()
  while @time != to {
    share = await watch.next_share_of(seconds)
    eased = if to == noon { 1.0 - (1.0 - share).pow(2.5) } else { share.pow(2.5) }
    @time = (F64(from) + F64(to - from) * eased).round().to_int_clamped(dawn, dusk)
  }
}
