// How long foam can mislead. It clings to a sensor and shifts its readings, and then it lets go.

// Foam lets go within this time, so a gravity that lasts any longer is the beer's own.
pub const max_foam_time = 12h

// That's this many of a curve's hourly points.
pub const max_foam_points = max_foam_time / 1h
