// The reasons that a request is refused. The name of a `Code` is what the client sees.
import json { Json }

pub type Code =
  | bad_request
  | duplicate_village
  | unknown_village
  | unknown_path
  | unknown_region
  | bad_required_site
  | over_budget
  | too_large
  | full

pub data Refusal is Json { code: Code, message: Text }
