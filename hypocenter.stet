// Where and when an earthquake began, and how far to trust that.

// The source with the least sum of squared residuals. Each site counts once for P and once for S.
pub data Hypocenter {
  // Degrees north, and degrees east from -180 to 180.
  latitude_deg: F64,
  longitude_deg: F64,
  // Below sea level, from 0 to 700.
  depth_km: F64,
  // In microseconds since 1970.
  origin_us: Int,
  // One for each of the event's picks, in the same order. It's the pick's time, less the origin
  // time and the wave's travel time.
  residuals_s: List<F64>,
  // Of the residuals, with a site's picks of one phase sharing their weight.
  rms_s: F64,
  // The widest angle, seen from the epicenter, that holds none of the event's stations.
  gap_deg: F64,
  // If the crust is right, the true source is within each of these about 95 times in 100, or more.
  // Where places far apart fit about as well, they cover them all.
  horizontal_error_km: F64,
  depth_error_km: F64,
}
