// Why a stroke, Undo or Try again did nothing. page/session.stet has the words for each.
pub type Refusal = no_room | too_many_crackers | no_wall | cracker_in_the_way
