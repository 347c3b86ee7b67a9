// How to get a flat cloth ready for the vat: the moves to make, and then how far to lower it.
import ./moves { Move }
import ./waterline { Waterline }

pub data Tying { moves: List<Move> = [], waterline: Waterline? = none }
