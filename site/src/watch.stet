// The state of the page, and what the player can do to it.
import ./cloud { Cloud }
import ./patch { SunHeight }

pub var sun: SunHeight = 20
pub var test_cloud = Cloud.cut_at(3, 6)

pub fn move_sun(height: Int) { @sun = SunHeight.of(height) else return }
