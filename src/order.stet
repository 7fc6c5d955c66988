// An order for one opening's glass, and the steps that it goes through.
import json { Json }
import ./glass { Glass }
import ./opening { Opening }
import ./person { Party }

// What is ordered.
pub data Details { opening: Opening, glass: Glass }
pub Details is Json

pub type Stage = submitted
pub Stage is Json

pub data Order {
  installer: Text,
  details: Details,
  measurer: Party,  // whoever supplied the size that's in `details`
  stage: Stage = :submitted,
  revision: Int = 1,  // goes up with each step
}

pub fn submit(installer: Str, details: Details) -> Order {
  Order { installer, details, measurer: :person(installer) }
}
