// What a comparison with a limit allows for rounding, so that a number that's just on the limit
// isn't put over it. Claims write these out, so that a slip here can't pass.

// For a temperature, which is rounded when it's converted to kelvins.
pub const kelvins = 1e-9

// For a limit that's a share of something, such as a peak's height or a heat: a billionth of that.
pub const share = 1e-9
