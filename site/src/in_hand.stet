// The days that are to be left free of jobs, just before the handover.

const most_in_hand = 14

pub type DaysInHand = Int where 0 <= it <= most_in_hand
