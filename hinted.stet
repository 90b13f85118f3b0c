// Groups items by their distances, under a person's hints about which belong together and which
// don't. Items are numbered from 0.

pub module

import ./core/distances
import ./core/hint
import ./core/hints

pub type Distances = distances.Distances
pub type BadDistances = distances.BadDistances
pub type Hint = hint.Hint
pub type Hints = hints.Hints
pub type Relation = hints.Relation
pub type Contradiction = hint.Contradiction
pub type NoSuchItem = hints.NoSuchItem
