// The kinds of glass that the shop sells.
import json { Json }

pub table Glass | is_safety: Bool {
  annealed      | false
  laminated     | true
  tempered      | true
}

pub Glass is Json
