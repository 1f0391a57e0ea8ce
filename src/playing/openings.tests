// Keys that tests of several subjects begin with, once their line is open.
import ./player { right }

// On Sunday Shuttle, everyone at the first station boards, and none would be stuck at the next.
pub const all_six = "1w1w2w1w{right}1w1w"

// On Sunday Shuttle, a rider for Bank is cut off from the door.
pub const walled_in = "5a1w1w1w1w"

// On Airport Link, the last to wait at Car Rental is a suitcase that can't go straight in.
pub const blocked_suitcase = "\r\r4w3w2w"
