// The messages on the wire. Each is one line of JSON, whose "type" names its case.
import json { Json }
import ./refusal { Refusal }
import ./region { Name, Survey }

pub data RegionName is Json { region: Name }

pub type Request = load(Survey) | drop(RegionName)
pub Request is Json { tag = :member("type") }

pub data Loaded is Json { region: Text, villages: Int, people: Int }

pub type Reply = loaded(Loaded) | dropped(RegionName) | error(Refusal)
pub Reply is Json { tag = :member("type") }

// Unknown fields are refused, since a misspelled "seasonal" would leave a crossing open all year.
pub fn parse_request(line: [u8]) -> Request fails Refusal {
  json.decode_strict<Request>(line) catch e { fail Refusal { code: :bad_request, message: "{e}" } }
}

pub fn Reply.line(self) -> Text { "{json.encode(self)}\n" }
