// What the museum keeps about each specimen. Only its owner and the curators may see any of it.
import ./reference { Caption, Name, Paragraph }

// What the owner says about it.
pub data Description { name: Name, found_at: Caption = "", notes: Paragraph = "" }

pub data Specimen { description: Description, registered_at: Moment }
