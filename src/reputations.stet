// How many verified pieces each volunteer sent a bad block for. This only orders requests and
// guesses, and nobody is turned away for it.
pub data Reputations { spoiled: Map<Text, Size> = Map() }

pub fn Reputations.spoiled_by(self, volunteer: Str) -> Size { @spoiled.get(volunteer) else 0 }
