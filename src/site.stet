// The observatory: where its mount points for each position of the axes, and where it may point.
import json { Json }
import vectors { Vec3, vec3 }
import extra/space { Quat }
import ./axes { Axes, Swing, Wrap }
import ./horizon { Direction, Mask }
import ./sky { Declination, SignedAngle, degree, quarter_turn }

pub type Latitude = F64 where -90.0 <= it <= 90.0, "must be from -90 to 90 degrees"
pub type Longitude = F64 where -180.0 <= it <= 180.0, "must be from -180 to 180 degrees"

// Half of Wrap's range, so that a position a few turns past the limit can still be considered.
pub type WrapLimit = Int where 0 <= it <= 1_000_000_000

pub data Site {
  latitude: Latitude,
  longitude: Longitude,  // positive east
  wrap_limit_arcsec: WrapLimit,
  wrap_at_park_arcsec: Wrap = 0,
  horizon: Mask,
}

pub Site is Json

pub table Unusable     | message: Str {
  park_past_wrap_limit | "wrap_at_park_arcsec is beyond wrap_limit_arcsec"
  park_below_mask      | "the mount parks pointing at the pole, and the horizon mask hides it"
}

pub fn Site.check_park(self) {
  claim succeeds == @allows(@park())

  if not @allows_wrap(@wrap_at_park_arcsec) { fail Unusable.park_past_wrap_limit }
  if not @is_clear(patch_of(@park())) { fail Unusable.park_below_mask }
}

// Counterweight down, pointing at the pole.
pub fn Site.park(self) -> Axes { Axes { wrap: @wrap_at_park_arcsec, swing: 0 } }

fn arcseconds(degrees: F64) -> Int {
  (degrees * F64(degree)).round().to_int() else panic("the angle is at most half a turn")
}

pub fn Site.hour_angle(self, target: sky.Coordinates, time: Moment) -> SignedAngle {
  claim never panics

  target.hour_angle(sky.signed(arcseconds(@longitude)), time)
}

// The position that points at this place from the side of the pier that the sign rule gives. Its
// counterweight is never above level. Any whole turns can be added to its wrap.
pub fn Site.axes_for(self, hour_angle: SignedAngle, declination: Declination) -> (Int, Swing) {
  from_pole = if @latitude < 0.0 { quarter_turn + declination } else { quarter_turn - declination }
  match sky.side_for(hour_angle) {
    :east => (@wrap_at_park_arcsec + hour_angle - quarter_turn, from_pole)
    :west => (@wrap_at_park_arcsec + hour_angle + quarter_turn, -from_pole)
  }
}

fn radians(angle: Int) -> F64 { (F64(sky.signed(angle)) / F64(degree)).to_radians() }

// The mount's own frame has x east and z along the polar axis.
const z_axis = vec3(0.0, 0.0, 1.0)

// Where the telescope points in the mount's frame. It's turned about the polar axis, which carries
// the declination axis round, and then swung about that.
fn Site.tube(self, wrap: Int, swing: Int) -> Vec3<F64> {
  turn = -radians(wrap - @wrap_at_park_arcsec)
  Quat.from_euler(:zyx, turn, -radians(swing), 0.0).rotate(z_axis)
}

// From the mount's frame to one in which z is up, and y is level and toward the visible pole.
fn Site.tilt(self) -> Quat<F64> {
  Quat.from_rotation_vector(vec3((@latitude.abs() - 90.0).to_radians(), 0.0, 0.0))
}

fn Site.pointing(self, wrap: Int, swing: Int) -> Direction {
  tube = @tilt().rotate(@tube(wrap, swing))
  north = if @latitude < 0.0 { -tube.y } else { tube.y }
  Direction {
    altitude: tube.z.atan2(tube.xy().length()).to_degrees(),
    azimuth: tube.x.atan2(north).to_degrees().floor_mod(360.0),
  }
}

pub fn Site.direction(self, position: Axes) -> Direction {
  @pointing(position.wrap, position.swing)
}

// Positions about a degree apart that lift the telescope straight up to the zenith, without
// changing its azimuth or its side of the pier.
pub fn Site.climb_from(self, position: Axes) -> List<Axes> {
  tube = @tube(position.wrap, position.swing)
  zenith = @tilt().inverse().rotate(z_axis)
  steps = arcseconds(space.angle_between(tube, zenith).to_degrees()).ceil_div(degree)
  List.filled_by(steps, step => {
    higher = tube.mix(zenith, F64(step + 1) / F64(steps))
    turned = arcseconds(space.signed_angle_between(tube.xy(), higher.xy()).to_degrees())
    from_pole = arcseconds(space.angle_between(higher, z_axis).to_degrees())
    Axes {
      wrap: position.wrap - turned,
      swing: if position.swing < 0 { -from_pole } else { from_pole },
    }
  })
}

// The mask is sampled on a fixed grid, at the middle of each patch that a path enters. So any part
// of a clear path is clear too, in either direction, which is what lets the mount always get back.
pub const patch_size = degree / 10

// From the middle of a patch, each axis can move the telescope by at most half of this.
const patch_radius_degrees = F64(patch_size) / F64(degree)

pub data Patch { wrap: Int, swing: Int }

pub fn patch_of(position: Axes) -> Patch {
  Patch { wrap: position.wrap.floor_div(patch_size), swing: position.swing.floor_div(patch_size) }
}

// Whether every position in the patch points above the mask.
pub fn Site.is_clear(self, patch: Patch) -> Bool {
  middle =
    @pointing(patch.wrap * patch_size + patch_size / 2, patch.swing * patch_size + patch_size / 2)
  middle.clears(@horizon, patch_radius_degrees)
}

pub fn Site.allows_wrap(self, wrap: Int) -> Bool {
  -@wrap_limit_arcsec <= wrap <= @wrap_limit_arcsec
}

pub fn Site.allows(self, position: Axes) -> Bool {
  claim if result { position.wrap.abs() <= @wrap_limit_arcsec }

  @allows_wrap(position.wrap) and @is_clear(patch_of(position))
}
