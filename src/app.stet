// What the user is looking at, and what she can do to it. This module knows nothing of the screen.
import ./scan { Listing }

// The state is copied at every key, so what's large in it is Frozen.
pub type App { pub readonly listing: Frozen<Listing> }

pub fn App.new(take listing: Listing) -> App { App { listing: Frozen.of(listing) } }
