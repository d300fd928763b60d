import ./consensus { Needed }

// The scientist's two settings for what the page may decide by itself. A match within `sure_sigmas`
// is made without asking, and a galaxy is new only if the `needed` volunteers marked it.
pub data Thresholds { sure_sigmas: F64, needed: Needed }
