// What the tests put in the browser's storage, and read back from it.

// The keys are spelled here, and not taken from the page, so that changing one fails the tests.
pub const parties_key = "one-more-guest"
pub const days_key = "one-more-guest-counted"
