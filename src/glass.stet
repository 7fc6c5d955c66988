// The kinds of glass that the shop sells.
import json { Json }

pub type Glass = annealed | laminated | tempered
pub Glass is Json
